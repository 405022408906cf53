// Why a caption never calls a hidden building absent.
part of words

// If any right answer has a building standing, its caption leaves room for that.
pub proof fn hidden_is_never_called_absent(
  sketches: [Sketch],
  order: [Int],
  answer: Plan,
  building: Building,
  era: Era,
) {
  require is_right_answer(sketches, order, answer),
    era < sketches.size,
    answer.has_standing(building, era)
  claim caption(evidence.findings(sketches, building)[order[era]]) is "in view" | "may be hidden"

  evidence.findings_are_true(sketches, order, answer, building, era)
}
