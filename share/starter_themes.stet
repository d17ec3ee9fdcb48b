// Ready-made themes that an editor can start from.
import ./theme { Theme, ThemeList }

pub const starter_themes: List<Theme> = [
  Theme {
    title: "Maple Street",
    story: "Four neighbors have moved in on the same day, and the mail carrier has lost track of who lives behind which door, and with what animal.",
    lists: [
      ThemeList { name: "Neighbors", items: ["Amara", "Ben", "Chloe", "Dev"] },
      ThemeList { name: "Pets", items: ["cat", "dog", "parrot", "tortoise"], phrase: "owns the _" },
      ThemeList {
        name: "Doors",
        items: ["red", "blue", "green", "yellow"],
        phrase: "has the _ door",
      },
    ],
  },
  Theme {
    title: "The Morning Rush",
    story: "The café's order slips have blown off the counter. Work out what each regular had, and when they came in.",
    lists: [
      ThemeList { name: "Regulars", items: ["Iris", "Jonas", "Keiko", "Luis"] },
      ThemeList {
        name: "Drinks",
        items: ["latte", "mocha", "chai", "espresso"],
        phrase: "drinks the _",
      },
      ThemeList {
        name: "Times",
        items: ["7:00", "7:30", "8:00", "8:30"],
        phrase: "arrives at _",
        comparison: "arrives earlier than",
      },
    ],
  },
  Theme {
    title: "The Harbor Regatta",
    story: "Fog hid the whole race from the judges. All that they have to go on is the gossip on the quay.",
    lists: [
      ThemeList { name: "Skippers", items: ["Nadia", "Oscar", "Priya", "Quinn", "Rosa"] },
      ThemeList {
        name: "Boats",
        items: ["Heron", "Osprey", "Petrel", "Puffin", "Tern"],
        phrase: "sails the _",
      },
      ThemeList {
        name: "Flags",
        items: ["black", "gold", "orange", "teal", "white"],
        phrase: "flies the _ flag",
      },
      ThemeList {
        name: "Places",
        items: ["first", "second", "third", "fourth", "fifth"],
        phrase: "finishes _",
        comparison: "finishes somewhere ahead of",
      },
    ],
  },
]
