fn loose(time: Int) -> Proposal { Proposal { time, is_anchored: false } }

fn anchored(time: Int) -> Proposal { Proposal { time, is_anchored: true } }

expect keep([]) == []
expect keep([loose(5), loose(5), loose(2), loose(9)]) == [5, 6, 7, 9]

// A time that's far too late gives way to the next anchor, and so does the one that it pushes.
expect keep([anchored(10), loose(9000), loose(30), anchored(40), loose(50)]) == [10, 38, 39, 40, 50]
expect keep([anchored(10), loose(-9000), loose(30), anchored(40)]) == [10, 11, 30, 40]
