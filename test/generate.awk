# Functions for the scripts that generate requirements and logs.

# Each awk has its own rand(), and these logs have to be the same everywhere.
function chance() { seed = seed * 16807 % 2147483647; return seed / 2147483647 }
function below(n) { return int(chance() * n) }

# Returns the subareas of `above` as JSON, or the whole tree for -1, with hours to so many places.
# The areas are numbered from 0 up to `areas`, in the arrays parent, required, cap and exclusive.
function list(above, places,    a, number, text) {
  number = "%." places "f"
  for (a = 0; a < areas; a++) {
    if (parent[a] != above) continue
    text = text (text ? "," : "") \
      sprintf("{\"name\": \"n%d\", \"hours\": " number ", ", a, required[a]) \
      sprintf("\"prior_cap\": " number ", ", cap[a]) \
      sprintf("\"exclusive\": %s, ", exclusive[a] ? "true" : "false") \
      "\"subareas\": " list(a, places) "}"
  }
  return "[" text "]"
}
