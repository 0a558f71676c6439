// The estimate for a draft that has yet to use some required components. Without it, the search
// would build every smaller wiring that leaves one out, only to drop it.
//
// For a group of required components, it works out how large a value of each outline has to be to
// name that group once, twice and so on. It doesn't tell a group's members apart, so the work grows
// with their number and not with their subsets.

import ../budget { Budget }
import ../problem { Problem }
import ../search/draft { Draft, Goal }
import ../search/offers { Offer }
import ../terms { Bindings, Scheme }
import ./costs { CostTables, highest_cost }
import ./outline { Outline }
import ./routes { RouteMap }

pub type RequiredEstimator {
  groups: List<Set<Text>>,
  // These are by the positions of the scopes' tables.
  grammars: List<Grammar> = [],
}

pub fn RequiredEstimator.new(problem: Problem) -> RequiredEstimator {
  RequiredEstimator { groups: groups_of(problem) }
}

// Item n is a lower bound on the size of an expression that names a group at least n times. The
// list ends where no expression could, or at the size of the group.
type Sizes = List<Int>

// Returns a group for each signature, since those are used in just the same places, and one of all.
fn groups_of(problem: Problem) -> List<Set<Text>> {
  var alike = Map<Scheme, Set<Text>>()
  for name in problem.required {
    alike.get_or_insert(problem.components[name], Set()).put(name)
  }

  var groups = alike.values()
  if groups.size > 1 { groups.insert(0, problem.required) }
  groups
}

// Returns none if no completion uses all of the required components. It may stop early once the
// bound is over `enough`.
pub fn RequiredEstimator.least_size(
  edit self,
  required: Set<Text>,
  draft: Draft,
  enough: Int,
  edit costs: CostTables,
  edit budget: Budget,
) -> Int? {
  budget.spend(required.size)
  unused = draft.unused_among(required)
  filled = draft.size() - draft.holes.size
  var least = filled + unused.size
  if unused.is_empty() or least > enough { return least }

  // Either path gives a bound, and the two only differ where there's something to split.
  for path in [Track.first, :last][..1 + Int(costs.map.catalog.may_have_subjects())] {
    places =
      draft.holes.map(hole => @place_of(hole.goal, path, draft.bindings, edit costs, edit budget))
    for number, group in @groups {
      count = group.count(name => unused.has(name))
      if count == 0 { continue }

      var sizes: Sizes = [filled]
      for (table, kind) in places {
        edit grammar = @grammars[table]
        grammar.settle(number, group, edit budget)
        sizes = joined(sizes, grammar.sheets[number].sizes[kind], count, edit budget)
      }

      least = max(least, try sizes.get(count))
      if least > enough { return least }
    }
  }

  least
}

// Returns the position of a goal's table, and that of its kind in the table's grammar.
fn RequiredEstimator.place_of(
  edit self,
  goal: Goal,
  path: Track,
  bindings: Bindings,
  edit costs: CostTables,
  edit budget: Budget,
) -> (Size, Size) {
  at = costs.table_for(goal.scope.variables, bindings, edit budget)
  id = costs.map.id_of(Outline.of(goal.wanted, bindings))
  while @grammars.size <= at { @grammars.push(Grammar {}) }
  edit grammar = @grammars[at]
  kind = grammar.position_of(Kind.of(id, path))
  grammar.add_rules(costs.tables.value_at(at).offers, edit costs.map, edit budget)
  (at, kind)
}

// Returns the sizes for two expressions together, as far as `most` names.
fn joined(left: [Int], right: [Int], most: Size, edit budget: Budget) -> Sizes {
  budget.spend(1 + left.size * right.size / 8)
  if left.is_empty() or right.is_empty() { return [] }

  var sizes: Sizes = List.filled(min(left.size + right.size - 1, most + 1), highest_cost)
  for i, first in left {
    for j, second in right {
      if i + j <= most { sizes[i + j] = min(sizes[i + j], first + second) }
    }
  }

  sizes
}

// What an expression is wanted for, and which path through the splits around it it's on.
data Kind { purpose: Purpose, path: Track }

// A subject is a value that's unpacked or split, and it's true if that takes several arms.
type Purpose = outline(Size) | subject(Bool)

// The first two are the paths that `Paths` describes.
type Track = first | last | any

fn Kind.of(id: Size, path: Track) -> Kind { Kind { purpose: :outline(id), path } }

// One form that an expression could take. Its size leaves out its needs.
data Rule {
  size: Int,
  needs: List<Kind> = [],
  source: Text? = none,
  // Whether it has parts whose types aren't followed, and which could name anything.
  is_open: Bool = false,
}

// Unlike routes, rules cover every arm. They take each shareable value, and each part that its path
// could reach, to be at hand as one node. `local` has the offers of the scope's variables.
fn rules_for(
  id: Size,
  path: Track,
  local: [Offer],
  edit map: RouteMap,
  edit budget: Budget,
) -> List<Rule> {
  (catalog, outline) = (copy map.catalog, copy map.outline(id))

  // A result that could have any type may be called or taken apart in turn.
  has_universal =
    not catalog.universal.is_empty() or local.any(offer => offer.output is :unknown(_))
  if has_universal { return [Rule { size: 1, is_open: true }] }
  :shaped(head, parts) = outline else return [Rule { size: 1, is_open: true }]

  kinds = parts.map(part => Kind.of(map.id_of(part), path))
  var rules: List<Rule> = match head {
    :named(_) | :fixed(_) => []
    :unit | :pair => [Rule { size: 1, needs: kinds }]
    :variant(_) => kinds.map(payload => Rule { size: 1, needs: [payload] })
    :function => [Rule { size: 2, is_open: true }]
  }

  rules.append(rules_through(local + catalog.with_head(head), id, path, edit map, edit budget))
  if map.verdict(id, edit budget) is not :no { rules.push(Rule { size: 1 }) }

  if catalog.may_have_subjects() or local.any(offer => offer.is_subject()) {
    (body, other_arms) = (Kind.of(id, path), Kind.of(id, :any))
    rules.push(Rule { size: 1, needs: [Kind { purpose: :subject(false), path }, body] })
    rules.push(Rule { size: 1, needs: [Kind { purpose: :subject(true), path }, body, other_arms] })

    // This lets `other_arms` stand for any number of them.
    if path is :any {
      rules.push(Rule { size: 0, needs: [other_arms, other_arms] })
    }
  }

  rules
}

fn rules_for_subjects(
  has_arms: Bool,
  path: Track,
  local: [Offer],
  edit map: RouteMap,
  edit budget: Budget,
) -> List<Rule> {
  var offers = local.filter(offer => offer.is_subject()) + map.catalog.subjects(edit budget)
  offers.retain(
    offer => has_arms == (offer.output is :known(shape) and shape.head is :variant([_, _, ..]))
  )

  anything = map.id_of(:anything)
  var rules = rules_through(offers, anything, path, edit map, edit budget)
  if map.shareable.has_pair_or_variant { rules.push(Rule { size: 1 }) }
  rules
}

fn rules_through(
  offers: [Offer],
  id: Size,
  path: Track,
  edit map: RouteMap,
  edit budget: Budget,
) -> List<Rule> {
  offers.filter_map(offer => {
    needs = try map.needs_of(offer, id, edit budget)
    if (path is :first and not offer.paths.first) or (path is :last and not offer.paths.last) {
      return none
    }

    if offer.is_part { return Rule { size: 1, is_open: offer.late_needs > 0 } }
    Rule { size: offer.size, needs: needs.map(need => Kind.of(need, path)), source: offer.source }
  })
}

// The rules of one scope, for the kinds that its goals lead to. The steps can run out at any point,
// and the next call carries on from there.
type Grammar {
  kinds: Set<Kind> = Set(),
  // How many of the kinds have their rules.
  done_count: Size = 0,
  // Each rule is beside the position of the kind that it makes.
  rules: List<(Size, Rule)> = [],
  // The positions of the rules that need each kind.
  needed_by: List<List<Size>> = [],
  // These are by the numbers of groups.
  sheets: Map<Size, Sheet> = Map(),
}

// The sizes of each kind for one group. They start too high, and only go down.
data Sheet {
  sizes: List<Sizes> = [],
  // The rules that are due to be tried, and a flag for each rule that the sheet knows of.
  queue: Deque<Size> = Deque(),
  is_queued: List<Bool> = [],
}

fn Grammar.position_of(edit self, kind: Kind) -> Size {
  if @kinds.add(kind) { @needed_by.push([]) }
  @kinds.position(kind) else panic("it's there")
}

fn Grammar.add_rules(edit self, local: [Offer], edit map: RouteMap, edit budget: Budget) {
  while @done_count < @kinds.size {
    Kind { purpose, path } = copy @kinds.key_at(@done_count)
    rules = match purpose {
      :outline(id) => rules_for(id, path, local, edit map, edit budget)
      :subject(has_arms) => rules_for_subjects(has_arms, path, local, edit map, edit budget)
    }

    for rule in take rules {
      for need in rule.needs {
        at = @position_of(need)
        @needed_by[at].push(@rules.size)
      }

      @rules.push((@done_count, rule))
    }

    @done_count += 1
  }
}

// Brings a group's sheet up to date. A rule is only tried again when one of its needs gets smaller.
fn Grammar.settle(edit self, number: Size, group: Set<Text>, edit budget: Budget) {
  edit sheet = @sheets.get_or_insert(number, Sheet {})
  budget.spend(@rules.size - sheet.is_queued.size + @kinds.size - sheet.sizes.size)
  for at in reverse sheet.is_queued.size..@rules.size { sheet.queue.push_back(at) }
  sheet.is_queued.grow_to(@rules.size, true)
  sheet.sizes.grow_to(@kinds.size, [])

  while copy sheet.queue.first() is some(at) {
    (made, rule) = @rules[at]
    var sizes = rule.own_sizes(group, edit budget)
    for need in rule.needs {
      kind = @kinds.position(need) else panic("it was added with its rule")
      sizes = joined(sizes, sheet.sizes[kind], group.size, edit budget)
    }

    _ = sheet.queue.pop_front()
    sheet.is_queued[at] = false
    if not lower_to(edit sheet.sizes[made], sizes) { continue }
    for user in @needed_by[made] {
      if not replace(edit sheet.is_queued[user], true) { sheet.queue.push_back(user) }
    }
  }
}

fn Rule.own_sizes(self, group: Set<Text>, edit budget: Budget) -> Sizes {
  most = if @is_open { group.size } else { Int(@source is some(name) and group.has(name)) }
  budget.spend(1 + most / 8)
  List.filled_by(most + 1, count => @size + max(count - 1, 0))
}

// Returns whether any of the sizes changed.
fn lower_to(edit sizes: Sizes, others: [Int]) -> Bool {
  var has_changed = false
  for count, size in others {
    if sizes.get(count) is some(known) and known <= size { continue }
    if count < sizes.size { sizes[count] = size } else { sizes.push(size) }
    has_changed = true
  }

  has_changed
}
