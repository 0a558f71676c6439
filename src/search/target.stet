// What a walk looks for, and all that the search does differently for each.
//
// A whole wiring has the wanted type and no variables in scope, so it's held to every rule. One
// need of a stall only has to show that there's a way, and settle types for the other needs.
// - `has_values_first`: a hole of any type tries functions last, as a value says more of those
//   types.
// - `asks_checker`: a shared wiring is finished by the checker's types, and is refused if it
//   repeats a call on a payload or a part. The checker can't be asked about a need.
// - `foresees_repeats`: drafts that are sure to be refused for such a call are dropped early.
// - `drops_copies`: a wiring is skipped if it's an earlier one, reordered or with other names.
pub table Target | has_values_first: Bool | asks_checker: Bool | foresees_repeats: Bool
    | drops_copies: Bool {
  whole_wiring  | false | true  | true  | true
  need_of_stall | true  | false | false | false
}
