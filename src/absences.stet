// Who counts as unreachable. A passing over is laid over an arrangement's answers whenever they're
// counted, and is never saved among them, so it replaces none and ends everywhere at once.
import ../share/consent { Answer }
import ./book { Answers, Searches }

// The answers to the arrangement that has this number, as they count toward who decides it.
pub fn counted(searches: Searches, number: Int, answers: Answers) -> Answers {
  var all = answers
  for relative_id, search in searches.by_relative {
    if search.passing_for(number) is some(reason) and not stands(answers.get(relative_id)) {
      all[relative_id] = Answer { stance: :unreachable, note: reason.text, stamp: reason.stamp }
    }
  }

  all
}

// Whether it's an answer that holds even if its maker is passed over.
pub fn stands(answer: Answer?) -> Bool {
  answer?.stance is some(:consents | :objects | :steps_aside)
}
