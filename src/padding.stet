// Recognizes drafts that are just a smaller wiring with padding around it. They'd crowd out the
// real alternatives, and one pair among the components would give every type endless wirings.

import ./budget { Budget }
import ./draft { Draft, Review, Subject }
import ./expression { Expression }

// Carries out the draft's reviews whose parts are now complete, and removes them.
pub fn is_padded(edit draft: Draft, edit budget: Budget) -> Bool {
  draft.take_due_reviews().any(review => match review {
    :binder(slot, depth) => binds_needlessly(draft.sketch(slot), depth)
    :subject(subject, scope) =>
      scope.subjects.any(outer => repeats(draft, subject, outer, edit budget))
  })
}

// `depth` is the position of the first variable that the expression binds.
fn binds_needlessly(expression: Expression, depth: Size) -> Bool {
  match expression {
    :unpack(_, body) =>
      not body.mentions(:variable(depth)) and not body.mentions(:variable(depth + 1))
    :split(_, arms) =>
      arms.all(arm => arm.body == arms[0].body and not arm.body.mentions(:variable(depth)))
    // This is `fn(x) => f(x)`, where `f` would do.
    :function(count, :call(:component(_) | :variable(_), arguments)) => {
      arguments == List.filled_by(count, index => Expression.variable(depth + index))
    }
    else => false
  }
}

// A generic value may be taken apart twice, as long as that's at two different types.
fn repeats(draft: Draft, subject: Subject, outer: Subject, edit budget: Budget) -> Bool {
  budget.spend()
  draft.is_complete(outer.slot)
    and draft.sketch(subject.slot) == draft.sketch(outer.slot)
    and draft.bindings.are_same(subject.term, outer.term, edit budget)
}
