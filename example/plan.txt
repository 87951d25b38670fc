Requirement  To work  At least
Electrical      16.5      16.5
  Wiring           0         0
  Motors           0         0
Safety             8         8

Hours still to work: 24.5.
If every entry were signed: 0.
