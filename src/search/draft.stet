// An expression that's still being built, with a typed hole for each part that's left to find.

import ../budget { Budget }
import ../expression { Arm, Expression }
import ../sharing/draft_graph { DraftGraph }
import ../terms { Bindings, Shape, Term }

// A node of an expression, without its subexpressions.
pub type Form =
  | component(Text)
  | variable(Size)
  | unit
  | pair
  | case(Text)
  // This has the callee's type.
  | call(Frozen<Shape>)
  | function(Size)
  | unpack
  | split(List<Text>)
  // The result of the shareable call that's in this slot.
  | reuse(Size)

pub fn Form.with_parts(self, take parts: List<Expression>) -> Expression {
  match self {
    :component(name) => :component(name)
    :variable(position) => :variable(position)
    :unit => :unit
    :reuse(_) => panic("a reuse is laid out as its call")
    :pair => :pair(parts.remove(0), parts.remove(0))
    :case(label) => :case(label, parts.remove(0))
    :function(count) => :function(count, parts.remove(0))
    :unpack => :unpack(parts.remove(0), parts.remove(0))
    :call(_) => :call(parts.remove(0), parts)
    :split(labels) => {
      subject = parts.remove(0)
      var arms = List<Arm>()
      for index, body in take parts { arms.push(Arm { label: labels[index], body }) }
      :split(subject, arms)
    }
  }
}

// A node's children are in consecutive slots.
pub data Node { form: Form, first_child: Size, child_count: Size }

// A value that's unpacked or split, its type, and the number of variables that it has in scope.
pub data Subject {
  slot: Size,
  term: Term,
  depth: Size,
  // Whether it's taken apart at the very start of an unpacking's body.
  follows_unpacking: Bool,
}

// The types of the variables that a hole can use, and the values that were taken apart around it.
pub data Scope { variables: List<Term> = [], subjects: List<Subject> = [] }

pub fn Scope.adding(self, variables: [Term], subjects: [Subject] = []) -> Frozen<Scope> {
  Frozen.of(Scope { variables: @variables + variables, subjects: @subjects + subjects })
}

// A part to check for padding, as soon as it has no holes.
pub type Review =
  // The slot of a node that binds variables, and the position of the first of those.
  | binder(Size, Size)
  // A subject, and the goal that it's taken apart for.
  | subject(Subject, Goal)

fn Review.slot(self) -> Size {
  match self {
    :binder(slot, _) => slot
    :subject(subject, _) => subject.slot
  }
}

pub type Role =
  // A whole wiring or a function's body.
  | block
  | arm
  | unpack_body
  // An argument, a payload or half of a pair.
  | operand

pub data Goal { wanted: Term, scope: Frozen<Scope> = Frozen.of(Scope {}), role: Role = :block }

// Goals are met from the least vague up, since meeting one may reveal the types of the others.
pub fn Goal.vagueness(self, bindings: Bindings) -> Int {
  :known(shape) = bindings.follow(@wanted) else return 2
  takes_unknown = shape.head is :function
    and shape.parameters().any(parameter => bindings.follow(parameter) is :unknown(_))
  if takes_unknown { 1 } else { 0 }
}

pub data Hole {
  slot: Size,
  goal: Goal,
  // Whether it has been put off until its type is known, so that a value can be built for it.
  is_put_off: Bool = false,
  // It's false if an unpacking or a split here could only be padding.
  may_open: Bool = true,
}

pub fn Hole.vagueness(self, bindings: Bindings) -> Int {
  if @is_put_off and bindings.follow(@goal.wanted) is :unknown(_) {
    3
  } else {
    @goal.vagueness(bindings)
  }
}

// Each step of the search copies a draft, so its nodes are shared. The root is in slot 0.
pub type Draft {
  slots: List<Frozen<Node>?>,
  pub readonly holes: List<Hole>,
  // The number of variables that the root has in scope.
  pub readonly given_count: Size,
  pub bindings: Bindings,
  pub reviews: List<Review> = [],
  // Whether it takes a value apart on a guess at its type.
  pub has_guess: Bool = false,
}

pub fn Draft.new(goal: Goal, take bindings: Bindings) -> Draft {
  Draft {
    slots: [none],
    holes: [Hole { slot: 0, goal }],
    given_count: goal.scope.variables.size,
    bindings,
  }
}

// Each hole counts as one node.
pub fn Draft.size(self) -> Size { @slots.size }

pub fn Draft.node(self, slot: Size) -> Frozen<Node>? { @slots[slot] }

// Removes the hole that should be filled next, which is the newest of the least vague.
pub fn Draft.take_hole(edit self) -> Hole? {
  vagueness = @holes.map(hole => hole.vagueness(@bindings))
  least = try vagueness.min()
  @holes.remove(try vagueness.find_last_where(rank => rank == least))
}

pub fn Draft.take_hole_at(edit self, position: Size) -> Hole { @holes.remove(position) }

// Returns a hole that was taken, without filling it.
pub fn Draft.put_off(edit self, hole: Hole) { @holes.push(Hole { ..hole, is_put_off: true }) }

// Whether filling the holes could tell what an unknown is.
pub fn Draft.may_settle(self, unknown: Size, edit budget: Budget) -> Bool {
  @holes.any(hole => {
    @bindings.has_unknown(hole.goal.wanted, unknown, edit budget)
      or hole.goal.scope.variables.any(term => @bindings.has_unknown(term, unknown, edit budget))
  })
}

// Puts a node in a slot, with a hole for each of its children.
pub fn Draft.fill(edit self, slot: Size, take form: Form, children: [Goal] = []) {
  @slots[slot] = Frozen.of(Node { form, first_child: @slots.size, child_count: children.size })
  @add_holes(children, @holes.size)
}

// Makes the node in a slot the first child of a new one, as when `f` becomes `f(_, _)`. It
// moves to the next free slot.
pub fn Draft.wrap(edit self, slot: Size, take form: Form, others: [Goal]) {
  // The inner node's holes stay on top, so a subject is reviewed before any work goes into its
  // arms.
  position = @holes.size - @count_holes(slot)
  outer = Frozen.of(Node { form, first_child: @slots.size, child_count: others.size + 1 })
  inner = replace(edit @slots[slot], outer)
  @slots.push(inner)
  @add_holes(others, position)
}

fn Draft.add_holes(edit self, goals: [Goal], position: Size) {
  first = @slots.size
  @slots.grow_by(goals.size, none)
  above = @holes.split_off(position)
  for index, goal in reverse goals { @holes.push(Hole { slot: first + index, goal }) }
  @holes.append(above)
}

// allow(may-not-terminate): The slots form a tree.
fn Draft.count_holes(self, slot: Size) -> Int {
  node = @slots[slot] else return 1
  var count = 0
  for index in 0..node.child_count { count += @count_holes(node.first_child + index) }
  count
}

// A draft that reuses calls needs its graph, to tell whether those have holes.
pub fn Draft.is_complete(self, slot: Size, graph: read DraftGraph?) -> Bool {
  if graph is some(linked) { linked.is_complete(slot) } else { @count_holes(slot) == 0 }
}

pub fn Draft.take_due_reviews(edit self, graph: read DraftGraph?) -> List<Review> {
  var due = List<Review>()
  for review in replace(edit @reviews, []) {
    if @is_complete(review.slot(), graph) { due.push(review) } else { @reviews.push(review) }
  }

  due
}

// Returns the names of the components that it uses and that are in a set.
pub fn Draft.components_among(self, names: Set<Text>) -> List<Text> {
  var used = List<Text>()
  if names.is_empty() { return used }
  for slot in @slots {
    if slot?.form is some(:component(name)) and names.has(name) { used.push(name) }
  }

  used
}

// Returns the names in a set whose components it doesn't use.
pub fn Draft.unused_among(self, names: Set<Text>) -> Set<Text> {
  names.difference(Set.of(@components_among(names)))
}

// Returns a sketch of each argument whose type is a function or has one inside it.
pub fn Draft.function_arguments(self) -> List<Expression> {
  var arguments = List<Expression>()
  for slot in @slots {
    node = slot else continue
    :call(callee) = node.form else continue
    for index, parameter in callee.parameters() {
      if @bindings.holds_function(parameter) {
        arguments.push(@sketch(node.first_child + 1 + index))
      }
    }
  }

  arguments
}

// Returns the expression in a slot, with `()` in place of each hole.
// allow(may-not-terminate): The slots form a tree.
pub fn Draft.sketch(self, slot: Size = 0) -> Expression {
  node = @slots[slot] else return :unit
  first = node.first_child
  match node.form {
    :component(name) => :component(name)
    :variable(position) => :variable(position)
    :unit => :unit
    :reuse(_) => panic("a draft that reuses a call is sketched from its graph")
    :pair => :pair(@sketch(first), @sketch(first + 1))
    :case(label) => :case(label, @sketch(first))
    :function(count) => :function(count, @sketch(first))
    :unpack => :unpack(@sketch(first), @sketch(first + 1))
    :split(labels) => {
      var arms = List<Arm>()
      for index, label in labels { arms.push(Arm { label, body: @sketch(first + 1 + index) }) }
      :split(@sketch(first), arms)
    }
    :call(_) => {
      :call(
        @sketch(first),
        List.filled_by(node.child_count - 1, index => @sketch(first + 1 + index)),
      )
    }
  }
}
