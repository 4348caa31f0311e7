const ranking: List<Text> = ["mouldy", "slaty", "flat"]

fn ten_beans() -> Beans {
  Beans {
    supplied: 10,
    flaws: [
      Flaw { number: 2, defects: ["flat", "mouldy", "slaty"] },
      Flaw { number: 5, defects: ["flat", "slaty"] },
      Flaw { number: 6, defects: ["flat"] },
    ],
  }
}

test "a bean with several defects counts once, under the highest-ranked one" {
  expect ten_beans().count(ranking, 10).found == ["mouldy", "slaty", "flat"]
  expect ten_beans().count(ranking.reversed(), 10).found == ["flat", "flat", "flat"]
}

test "only the beans that were cut are counted" {
  expect ten_beans().count(ranking, 1).found.is_empty()
  expect ten_beans().count(ranking, 5).found == ["mouldy", "slaty"]
}

test "a later sample's beans are numbered on from the last, even if that one is sound" {
  var beans = ten_beans()
  beans.append(Beans(5, [Flaw { number: 2, defects: ["slaty"] }]))
  expect beans.supplied == 15
  expect beans.flaws.map(flaw => flaw.number) == [2, 5, 6, 12]
  expect beans.count(ranking, 11).found.size == 3
  expect beans.count(ranking, 12).found.size == 4
}

test "a total of several defects still has each bean once" {
  counts = ten_beans().count(ranking, 10)
  expect counts.total(["slaty", "flat"]) == 2
  expect counts.total(["flat", "flat"]) == 1
  expect counts.total(ranking) == 3
}
