// The first days of the conference, which are written by hand. Each one teaches a new trick.
import ./nations { Delegate, Nation, Person, Span }
import ./sitting { Day }
import ./treaty { clause }
import ./votes { Item }

pub const all: List<Day> = [
  opening_remarks(), late_arrivals(), seconders(), amendments(), morning_papers(), filibuster(),
  inoculation(), plenary(),
]

fn facing_clerk(nation: Nation, newspaper: Span? = none) -> Delegate {
  Delegate { nation, watches: [:clerk], newspaper }
}

fn watching(nation: Nation, others: [Nation]) -> Delegate {
  Delegate { nation, watches: others.map(other => Person.delegate(other)) }
}

fn opening_remarks() -> Day {
  Day {
    title: "Opening Remarks",
    briefing: "The chair has mislaid his good spectacles, and counts every stretching arm as an "
      + "aye. Time your yawns so that arms are up for the green votes, and down for the red.",
    delegates: [
      watching(:san_siesta, [:kipland]),
      facing_clerk(:kipland),
      facing_clerk(:dozania),
      watching(:upper_duvet, [:dozania]),
    ],
    agenda: [
      Item { beat: 10, needs: 2, motion: clause("The war shall be", "called off", 3) },
      Item { beat: 18, needs: 2, motion: clause("All geese shall be", "made admirals", -3) },
      Item { beat: 26, needs: 3, motion: clause("All prisoners shall be", "sent home", 2) },
    ],
    solution: [6, 21],
  }
}

fn late_arrivals() -> Day {
  Day {
    title: "Late Arrivals",
    briefing: "Some delegates stretch with both arms, and the chair counts them both. Lethargia "
      + "gets round to a yawn long after everyone else has finished, so one yawn can win two votes.",
    delegates: [
      watching(:lethargia, [:kipland]), facing_clerk(:kipland), facing_clerk(:san_siesta),
      facing_clerk(:dozania), watching(:pajamas, [:dozania]),
    ],
    agenda: [
      Item { beat: 9, needs: 4, motion: clause("Grain shall be", "shared in a famine", 3) },
      Item { beat: 14, needs: 2, motion: clause("Lighthouses shall be", "kept lit", 2) },
      Item { beat: 21, needs: 2, motion: clause("Thursday shall be", "abolished", -2) },
      Item { beat: 27, needs: 3, motion: clause("The sea shall be", "carpeted", -3) },
      Item { beat: 31, needs: 2, motion: clause("Letters shall be", "delivered unopened", 2) },
      Item { beat: 36, needs: 2, motion: clause("Soup shall be", "legal tender", -2) },
    ],
    solution: [4, 20],
  }
}

fn seconders() -> Day {
  fishing = clause("The herring grounds shall be", "rested each spring", 2)
  coffee = clause("Coffee shall be", "free of all tariffs", 3)
  passes = clause("The mountain passes shall be", "open to all", 3)
  Day {
    title: "Is There a Seconder?",
    briefing: "Some motions need the right arm as well as enough of them. Espressia is up in an "
      + "instant, while Torporia is slow to start and stays immune for ages.",
    delegates: [
      watching(:nod, [:lower_duvet]), watching(:lower_duvet, [:upper_duvet]),
      facing_clerk(:upper_duvet), facing_clerk(:espressia), watching(:dozania, [:espressia]),
      watching(:torporia, [:dozania]),
    ],
    agenda: [
      Item { beat: 11, needs: 3, motion: clause("The moon shall be", "sent a stern letter", -2) },
      Item { beat: 15, needs: 1, motion: fishing, seconders: [:nod] },
      Item { beat: 23, needs: 1, motion: coffee, seconders: [:espressia] },
      Item { beat: 28, needs: 3, motion: clause("All maps shall be", "drawn from memory", -3) },
      Item { beat: 33, needs: 1, motion: passes, seconders: [:torporia] },
    ],
    solution: [4, 21],
  }
}

fn amendments() -> Day {
  ships = clause("Ships in distress shall be", "noted in the minutes", 1)
  river = clause("The great river shall be", "kept clean", 2)
  Day {
    title: "As Amended",
    briefing: "A clause isn't safe just because it has passed. An amendment can reword it or add "
      + "to it, and the latest one has the last word.",
    delegates: [
      watching(:nod, [:hibernatia]), facing_clerk(:hibernatia), watching(:san_siesta, [:kipland]),
      facing_clerk(:kipland), facing_clerk(:espressia), watching(:pajamas, [:espressia]),
    ],
    agenda: [
      Item { beat: 9, needs: 3, motion: ships },
      Item { beat: 14, needs: 4, motion: river },
      Item { beat: 19, needs: 3, motion: ships.rewording("rescued at once", 3) },
      Item { beat: 25, needs: 2, motion: river.rider("by one man with a spoon", -2) },
      Item { beat: 29, needs: 2, motion: ships.rewording("waved at", -2) },
      Item { beat: 34, needs: 3, motion: ships.rider("whatever their flag", 2) },
      Item { beat: 39, needs: 4, motion: river.rider("from source to sea", 1) },
    ],
    solution: [5, 15, 30],
  }
}

fn morning_papers() -> Day {
  press = clause("The press shall be", "free", 3)
  doctors = clause("Doctors shall be", "waved through every border", 3)
  railways = clause("The railways shall be", "all the same width", 2)
  Day {
    title: "The Morning Papers",
    briefing: "A delegate who's behind a newspaper sees nothing at all. The same yawn takes a "
      + "different way round the table, depending on who's reading.",
    delegates: [
      watching(:san_siesta, [:dozania]),
      facing_clerk(:dozania, Span { from: 0, to: 12 }),
      watching(:lethargia, [:dozania]),
      watching(:lower_duvet, [:upper_duvet, :lethargia]),
      watching(:upper_duvet, [:kipland]),
      facing_clerk(:kipland, Span { from: 16, to: 30 }),
      watching(:pajamas, [:kipland]),
    ],
    agenda: [
      Item { beat: 9, needs: 3, motion: press },
      Item { beat: 16, needs: 1, motion: press.rewording("used only for trousers", -3) },
      Item { beat: 24, needs: 1, motion: doctors, seconders: [:san_siesta] },
      Item { beat: 28, needs: 2, motion: railways, seconders: [:lethargia] },
      Item { beat: 33, needs: 2, motion: railways.rider("namely four inches", -3) },
      Item { beat: 39, needs: 3, motion: press.rider("even when it is rude about us", 2) },
      Item { beat: 44, needs: 3, motion: doctors.rider("with their medicines", 1) },
    ],
    solution: [4, 18, 35],
  }
}

fn filibuster() -> Day {
  speeches = clause("Speeches shall be", "limited to ten minutes", 3)
  cannons = clause("All cannons shall be", "melted down for bells", 3)
  Day {
    title: "The Filibuster",
    briefing: "Four delegates are watching each other in a ring, so one yawn will go round "
      + "forever. To stop it, catch Kipland early, so that he's immune when it comes back.",
    delegates: [
      watching(:san_siesta, [:kipland]),
      Delegate { nation: :kipland, watches: [:clerk, :delegate(:nod)] },
      watching(:lower_duvet, [:kipland]),
      watching(:dozania, [:lower_duvet]),
      watching(:pajamas, [:dozania]),
      watching(:nod, [:dozania]),
    ],
    agenda: [
      Item { beat: 14, needs: 3, motion: speeches },
      Item { beat: 19, needs: 1, motion: cannons, seconders: [:kipland] },
      Item { beat: 26, needs: 3, motion: speeches.rider("including this one", 2) },
      Item { beat: 35, needs: 2, motion: speeches.rewording("sung, twice", -3) },
      Item { beat: 39, needs: 1, motion: cannons.rewording("given the vote", -3) },
      Item { beat: 43, needs: 1, motion: clause("Lunch shall be", "postponed indefinitely", -4) },
    ],
    solution: [4, 24],
  }
}

fn inoculation() -> Day {
  vaccines = clause("Vaccines shall be", "free to every child", 4)
  forests = clause("The old forests shall be", "left standing", 3)
  Day {
    title: "An Ounce of Prevention",
    briefing: "Drowsylvania leads a bloc that will stretch for anything. Spend an early yawn on "
      + "him while Kipland is reading, and he'll be immune to the one that matters.",
    delegates: [
      watching(:hibernatia, [:drowsylvania]),
      watching(:drowsylvania, [:espressia]),
      watching(:lethargia, [:drowsylvania]),
      facing_clerk(:espressia),
      watching(:san_siesta, [:kipland]),
      facing_clerk(:kipland, Span { from: 0, to: 12 }),
      watching(:dozania, [:kipland]),
      watching(:upper_duvet, [:dozania]),
    ],
    agenda: [
      Item { beat: 10, needs: 2, motion: clause("Garlic shall be", "an act of war", -2) },
      Item { beat: 21, needs: 3, motion: vaccines, seconders: [:san_siesta] },
      Item { beat: 25, needs: 3, motion: vaccines.rewording("replaced by a brisk walk", -3) },
      Item { beat: 31, needs: 2, motion: clause("Daylight shall be", "by appointment only", -3) },
      Item { beat: 38, needs: 4, motion: forests },
      Item {
        beat: 43,
        needs: 4,
        motion: forests.rider("bears and all", 2),
        seconders: [:hibernatia],
      },
    ],
    solution: [9, 13, 34],
  }
}

fn plenary() -> Day {
  disputes = clause("All future disputes shall be", "settled by pillow fight", -2)
  schools = clause("Schools shall be", "built before palaces", 3)
  clerks = clause("Junior clerks shall be", "allowed to go home", 4)
  court = disputes.rewording("settled in open court", 5)
  Day {
    title: "The Grand Plenary",
    briefing: "Ten nations, three yawns. The first clause is absurd, but read on: it can't be "
      + "amended into something great unless it has passed.",
    delegates: [
      watching(:nod, [:torporia]),
      watching(:torporia, [:upper_duvet]),
      facing_clerk(:upper_duvet),
      watching(:lower_duvet, [:upper_duvet]),
      watching(:hibernatia, [:san_siesta]),
      watching(:san_siesta, [:lower_duvet, :espressia]),
      facing_clerk(:espressia, Span { from: 16, to: 32 }),
      watching(:drowsylvania, [:kipland]),
      watching(:kipland, [:espressia, :nod]),
      watching(:pajamas, [:kipland]),
    ],
    agenda: [
      Item { beat: 12, needs: 5, motion: disputes },
      Item { beat: 17, needs: 3, motion: schools },
      Item { beat: 24, needs: 2, motion: schools.rider("out of marzipan", -3) },
      Item { beat: 33, needs: 3, motion: clerks },
      Item { beat: 37, needs: 3, motion: court, seconders: [:hibernatia] },
      Item { beat: 43, needs: 3, motion: clerks.rewording("filed alphabetically", -3) },
      Item { beat: 49, needs: 3, motion: disputes.rider("with no armies present", 2) },
      Item { beat: 54, needs: 3, motion: clerks.rider("on full pay", 2), seconders: [:torporia] },
    ],
    solution: [4, 21, 45],
  }
}
