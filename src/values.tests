const by_hour: Value = plain([:named("hour", 24)])

expect Value.list([by_hour]).stored() == :holder
expect Value.list([:integer(1)]).stored() == :not_array
expect Value.tuple([by_hour, :tuple([])]).stored() == :tuple([by_hour, :not_array])
