expect runs(6, at => at != 2) == [(0, 2), (3, 3)]
expect runs(3, _ => false) == []

expect line(Grid { side: 3 }, [1, 4, 3]) == "M1.5 0.5h0L1.5 1.5L0.5 1.5"
expect line(Grid { side: 3 }, []) == ""

expect dots(Grid { side: 3 }, [1, 3]) == "M1.5 0.5h0M0.5 1.5h0"
expect squares(Grid { side: 3 }, [5]) == "M2 1h1v1h-1z"
