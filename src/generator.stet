// Makes up scenarios. Each edition cites an earlier one of its work, and they arrive shuffled, so a
// latecomer often connects two groups. Every mistake is corrected, so each work ends as one group.
import cli
import random
import ./cluster { Percent }

pub type Count = u32 where it >= 1

pub data Recipe {
  seed: Int = 1,           // the same seed gives the same scenario
  nodes: Count = 4,        // how many index nodes
  works: Count = 6,        // how many different books
  records: Count = 30,     // how many editions in all
  capacity: u32?,          // of each node; by default, a little more than it needs
  mistakes: Percent = 10,  // the percentage of records that also cite a record at random
}

pub Recipe is cli.Cli

const longest_pause = 100       // in ticks, between one record and the next
const chance_of_noticing = 0.2  // each mistake, in each pause

data Edition { work: Int, number: Int }

fn Recipe.edition(self, index: Int) -> Edition {
  Edition { work: index % @works, number: index / @works }
}

fn Edition.isbn(self) -> Text { "isbn:{@work}-{@number}" }

pub fn generate<E>(recipe: Recipe, print: fn(Str) fails E) {
  var rng = random.new(recipe.seed)
  capacity: Int = recipe.capacity else default_capacity(recipe)
  for node in 0..recipe.nodes { print("node n{node} {capacity}") }

  var order = List.filled_by(recipe.records, index => u32(index))
  rng.shuffle(edit order)

  var corrections = List<Text>()
  for index in order {
    edition = recipe.edition(index)
    id = "w{edition.work}e{edition.number}"
    var identifiers = edition.isbn()
    if edition.number > 0 {
      earlier = Edition { ..edition, number: rng.below(edition.number) }
      identifiers += " {earlier.isbn()}"
    }

    var line = "add {id} n{rng.below(recipe.nodes)} {identifiers}"
    if rng.below(100) < recipe.mistakes {
      line += " {recipe.edition(rng.below(recipe.records)).isbn()}"
      corrections.push("correct {id} {identifiers}")
    }

    print(line)
    print("wait {rng.between(1, longest_pause)}")
    for at in reverse 0..corrections.size {
      if rng.chance(chance_of_noticing) { print(corrections.remove(at)) }
    }
  }

  for line in corrections { print(line) }
}

// A node's share of the records, and room for one more work.
fn default_capacity(recipe: Recipe) -> Int {
  Int(recipe.records).ceil_div(recipe.nodes) + Int(recipe.records).ceil_div(recipe.works)
}
