# Prints large leases for the scripts. Call begin_lease, then a function for each record, with the
# records of one kind together, and then end_lease. Tracts are T0, T1, ... and wells W0, W1, ...
# Parameters after a wide space are local variables.

function field(name, text) { return "\"" name "\": \"" text "\"" }
function span(from, through) { return field("from", from) ", " field("through", through) }
function month_of(year, month) { return sprintf("%d-%02d", year, month) }
function day_of(year, month, day) { return sprintf("%d-%02d-%02d", year, month, day) }

function tract_list(first, count,    t, list) {
  for (t = first; t < first + count; t++) list = list (t > first ? ", " : "") "\"T" t "\""
  return "\"tracts\": [" list "]"
}

# Each of these returns a clause, with a comma before it, so that several can be joined.
function production_clause(grace_days, minimum_barrels) {
  return ", \"production\": {\"name\": \"2\", \"minimum_barrels\": " minimum_barrels \
    ", \"grace\": {\"name\": \"6\", \"days\": " grace_days "}}"
}

function stoppage_clause(cap_days) {
  return ", \"stoppages\": {\"name\": \"11\", \"cap_days\": " cap_days "}"
}

function payment_clause(months, days_to_pay, cap_days) {
  return ", \"idle_payments\": {\"name\": \"4\", \"amount\": 1, \"months\": " months \
    ", \"days_to_pay\": " days_to_pay ", \"cap_days\": " cap_days "}"
}

function begin_lease(id, effective, tract_count, stand_alone, term_months, other_clauses) {
  print "{" field("id", id) ", " field("effective", effective) ", " tract_list(0, tract_count) ","
  print "\"clauses\": {\"tracts_stand_alone\": " stand_alone ","
  print "\"primary_term\": {\"name\": \"2\", \"months\": " term_months "}" other_clauses "}"
}

function end_lease() { print (open_list ? "]}" : "}") }

function item(list, id, fields) {
  if (list == open_list) printf ","
  else printf "%s, \"%s\": [", (open_list ? "]" : ""), list
  open_list = list
  print "{" field("id", id) ", " fields "}"
}

# The wells serve one tract each, in turn.
function separate_wells(well_count, tract_count,    w) {
  for (w = 0; w < well_count; w++) item("wells", "W" w, tract_list(w % tract_count, 1))
}

# Every well serves every tract.
function pooled_wells(well_count, tract_count,    w) {
  for (w = 0; w < well_count; w++) item("wells", "W" w, tract_list(0, tract_count))
}

# `unit` is barrels or mcf, and `days` is a span, or is left out.
function report(id, well, month, volume, unit, days) {
  item("production", id, field("well", "W" well) ", " field("month", month) \
    ", \"" unit "\": " volume (days ? ", " days : ""))
}

function payment(id, well, from, paid) {
  item("idle_payments", id,
    field("well", "W" well) ", \"amount\": 1, " field("from", from) ", " field("paid", paid))
}

# It's signed on its first day.
function ratification(id, tract, from, through) {
  item("ratifications", id,
    tract_list(tract, 1) ", \"clause\": \"1\", " span(from, through) ", " field("signed", from))
}

function finding(id, tract, outcome, from, through) {
  item("findings", id, tract_list(tract, 1) ", " field("outcome", outcome) ", " span(from, through))
}
