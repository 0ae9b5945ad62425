expect "{Fault.ruled_out}" == "the observations rule out every particle"
expect "{Fault.bad_index(2.5, 8)}" == "2.5 isn't an index into 8 items"
expect "{Fault.bad_condition}" == "a condition is NaN"
expect "{Fault.bad_count(-1.0)}" == "a loop can't repeat -1 times"
expect "{Fault.bad_estimate(F64.nan())}" == "a particle's value is NaN, so there's no estimate"
