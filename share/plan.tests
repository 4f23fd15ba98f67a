expect worst([:easy, :easy]) is :easy
expect worst([:easy, :unknown, :easy]) is :unknown
expect worst([:disputed, :unknown]) is :disputed
expect worst([:unknown, :difficult, :disputed]) is :difficult
