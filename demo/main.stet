// Invents a manuscript tradition. Scribes in three abbeys copy a verse for centuries, and six
// copies survive. It prints the copies, their true family tree, and where each slip was made.
//
// Give it a number as the seed for another tradition.

import lineage { Founding, History, Migration, Population, Resize, Sample, Source, World }
import random { Rng }

const abbeys = World {
  populations: [
    Population {
      name: "Iona",
      size: 3.0,
      resizes: [Resize { since: 900.0, date: 1300.0, size: 12.0 }],
    },
    Population {
      name: "Ely",
      size: 8.0,
      resizes: [Resize { date: 1349.0, size: 3.0 }],
      founding: Founding {
        date: 1200.0,
        sources: [
          Source { population: "York", share: 0.7 },
          Source { population: "Iona", share: 0.3 },
        ],
      },
    },
    Population { name: "York", size: 6.0 },
  ],
  migrations: [
    Migration { from: "Iona", to: "York", rate: 0.004 },
    Migration { from: "York", to: "Ely", rate: 0.005 },
    Migration { from: "Iona", to: "Ely", rate: 0.002 },
  ],
  generation: 25.0,  // The years until a book is copied.
}

const survivors: List<Sample> = [
  Sample { name: "A", date: 1150.0, population: "Iona" },
  Sample { name: "B", date: 1420.0, population: "Iona" },
  Sample { name: "C", date: 1290.0, population: "York" },
  Sample { name: "D", date: 1460.0, population: "York" },
  Sample { name: "E", date: 1380.0, population: "Ely" },
  Sample { name: "F", date: 1475.0, population: "Ely" },
]

const verse = "the grey king rode over the cold sea to find his lost bride"

// A scribe may mistake a word for another in its group. The other words never change.
const lookalikes: List<List<Text>> = [
  ["grey", "great", "grim"],
  ["king", "knight", "kin"],
  ["rode", "rowed", "roved"],
  ["over", "under"],
  ["cold", "old", "gold"],
  ["sea", "lea", "sand"],
  ["find", "bind", "fend"],
  ["lost", "last", "least"],
  ["bride", "pride", "bridle"],
]

fn miscopy(word: Text, edit rng: Rng) -> Text {
  group = lookalikes.first_where(words => words.has(word)) else return word
  group[rng.below(group.size)]
}

// Prints a node, what happened on the branch that leads to it, and then its descendants.
fn print_family(history: History<Text>, node: Size, prefix: Str, indent: Str) {
  book = history.tree.nodes[node]
  name = history.tree.names.get(node) else "lost copy"
  var line = "{prefix}{name}, {abbeys.populations[book.population].name} {book.date.to_fixed(0)}"
  slips = history.changes[node].map(change => "{change.from} > {change.to}")
  if not slips.is_empty() { line.add("  [{slips.join(", ")}]") }
  Console.print(line)

  (left, right) = book.children else return

  // allow(may-not-terminate): each call goes one level down a tree of six leaves
  print_family(history, left, "{indent}├─ ", "{indent}│  ")
  print_family(history, right, "{indent}└─ ", "{indent}   ")
}

fn main() -> u8 {
  seed = (Env.args().first() else "1").to_int() else {
    Log.line("the seed has to be a whole number")
    return 2
  }

  var rng = random.new(seed)
  tree = lineage.grow(abbeys, survivors, edit rng)
  original: List<Text> = verse.words().map(word => copy word)
  history = lineage.evolve_with(tree, original, 0.001, edit rng, miscopy)

  Console.print("   {verse}\n")
  for i, name in history.tree.names { Console.print("{name}: {history.sequences[i].join(" ")}") }

  Console.print("")
  print_family(history, history.tree.root(), "", "")
  0
}
