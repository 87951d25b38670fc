id,hours,areas,signed,prior
college,50,Wiring;Motors,yes,yes
week-1,37.5,Wiring;Motors,yes,no
week-2,24,Wiring,yes,no
week-3,12,Wiring;Safety,yes,no
week-4,40,Motors;Safety,no,no
