// Invents a hidden matching, and adds clues until it can be solved step by step.
import random { Rng }
import /share/difficulty { Difficulty }
import /share/grid { Cell, Grid, Item, ItemIndex, ListIndex, Shape }
import /share/matching { Matching }
import ./clues { Clue }
import ./riddle { Riddle, is_solvable }
import ./solver { solve }
import ./steps { all_steps }

// `ordered` has the lists whose items can be compared, such as times.
pub data Plan { shape: Shape, ordered: List<ListIndex>, difficulty: Difficulty }

// The same plan and seed always give the same puzzle, so an editor gets the one that they
// previewed.
pub fn invent(plan: Plan, seed: Int) -> Riddle {
  var rng = random.new(seed)
  answer = shuffled_matching(plan.shape, edit rng)
  var setter = Setter { plan, answer, rng }
  var clues = without_spares(plan.shape, setter.enough_clues())
  setter.rng.shuffle(edit clues)
  Riddle { shape: plan.shape, clues, answer }
}

fn shuffled_matching(shape: Shape, edit rng: Rng) -> Matching {
  in_order = shape.items_in(0).map(owner => owner.index)
  var owners = List.filled(shape.lists, in_order)
  for list in 1..shape.lists { rng.shuffle(edit owners[list]) }
  Matching { owners }
}

// Leaves out each clue that the rest can do without.
fn without_spares(shape: Shape, take clues: List<Clue>) -> List<Clue> {
  for index in reverse 0..clues.size {
    clue = clues.remove(index)
    if not is_solvable(shape, clues) { clues.insert(index, clue) }
  }

  clues
}

type Kind = together | apart | neither | either_in_list | either_across | earlier

// How often each kind of clue is drawn.
table weight(kind: Kind, difficulty: Difficulty) -> F64 {
  :together       | :gentle => 4.0
  :together       | :medium => 1.5
  :together       | :tricky => 0.0
  :apart          | _       => 1.0
  :neither        | _       => 2.0
  :either_in_list | :gentle => 0.0
  :either_in_list | _       => 2.0
  :either_across  | :gentle => 0.0
  :either_across  | :medium => 1.0
  :either_across  | :tricky => 3.0
  :earlier        | :gentle => 0.0
  :earlier        | _       => 5.0
}

type Setter { plan: Plan, answer: Matching, rng: Rng }

// Each round gives a clue for a cell at which the solver is stuck, so the grid ends up full.
fn Setter.enough_clues(edit self) -> List<Clue> {
  var clues = List<Clue>()
  loop {
    stuck = @missing_noes(solve(all_steps(@plan.shape, clues)))
    cell = @rng.choice(stuck) else return clues
    (a, b) = if @rng.chance(0.5) { (cell.first, cell.second) } else { (cell.second, cell.first) }
    clues.push(@clue_parting(a, b))
  }
}

// Once a grid has all of its noes, each yes is the last one left in its row.
fn Setter.missing_noes(self, grid: Grid) -> List<Cell> {
  blanks = @plan.shape.cells().filter(cell => grid.mark(cell) is none)
  blanks.filter(cell => not @answer.pairs(cell.first, cell.second))
}

// A true clue from which it follows that `a` doesn't go with `b`.
fn Setter.clue_parting(edit self, a: Item, b: Item) -> Clue {
  var weights = Kind.all.map(kind => weight(kind, @plan.difficulty))
  loop {
    drawn = @rng.weighted(weights) else panic("an `apart` clue is always possible")
    if @clue_of_kind(Kind.all[drawn], a, b) is some(clue) { return clue }
    weights[drawn] = 0.0
  }
}

// Returns none if that kind needs a third list, and there isn't one that suits.
fn Setter.clue_of_kind(edit self, kind: Kind, a: Item, b: Item) -> Clue? {
  match kind {
    :together => :together(a, @partner(a, b.list))
    :apart => :apart(a, b)
    :neither => {
      var among = @plan.shape.all_items()

      // Ruling out two of three would give the match away.
      if @plan.difficulty is :tricky and @plan.shape.items == 3 {
        among.retain(item => item.list != b.list)
      }

      :neither(a, b, try @stranger_to_both(a, b, among))
    }
    :either_in_list => {
      decoy = try @stranger_to_both(a, b, @plan.shape.items_in(b.list))
      either(a, @partner(a, b.list), decoy)
    }
    :either_across => {
      thirds = @plan.shape.all_items().filter(item => item.list != a.list and item.list != b.list)
      either(try @rng.choice(thirds.filter(item => @goes_with_either(item, a, b))), a, b)
    }
    :earlier => {
      list = try @rng.choice(@plan.ordered.filter(it => it != a.list and it != b.list))
      is_a_first = @partner(a, list).index < @partner(b, list).index
      if is_a_first { :earlier(a, b, list) } else { :earlier(b, a, list) }
    }
  }
}

// The choices go in the grid's order, so that their order doesn't give the true one away.
fn either(item: Item, a: Item, b: Item) -> Clue {
  if (a.list, a.index) < (b.list, b.index) { :either(item, a, b) } else { :either(item, b, a) }
}

fn Setter.stranger_to_both(edit self, a: Item, b: Item, among: [Item]) -> Item? {
  @rng.choice(among.filter(item => item.list != a.list and not @goes_with_either(item, a, b)))
}

fn Setter.goes_with_either(self, item: Item, a: Item, b: Item) -> Bool {
  @answer.pairs(item, a) or @answer.pairs(item, b)
}

fn Setter.partner(self, item: Item, list: ListIndex) -> Item {
  @answer.partner(@plan.shape, item, list) else panic("the answer is one to one")
}
