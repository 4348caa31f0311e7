// Proofs of which grade a lot can get. None of this is built.
part of grades

// Refusing a grade that repeats an earlier one takes no grade away from any lot.
pub proof fn a_repeat_is_never_awarded(counts: Counts, grades: [Grade], earlier: Size, rank: Size) {
  require earlier < rank < grades.size
  claim if grades[rank].repeats(grades[earlier]) { not is_best(counts, grades, rank, 0) }
}
