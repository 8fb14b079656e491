// Which prompts offered an activity. One that didn't says nothing about it, either way.
import ./activities { Activities, Activity }
import ./asked { Asked }
import ./prompt { ActivityId }
import ./question { Question }

// The card follows the list, so an activity that's retired while a prompt waits can't be chosen.
fn has_offered(asked: Asked, activities: Activities, id: ActivityId) -> Bool {
  activities.was_offered(id, asked.prompt.at) and match asked.prompt.answer {
    some(given) if given.reply is :doing(_) => activities.was_offered(id, given.at)
    else => true
  }
}

// The prompts that a question is judged by. One about a change has them all, as Months does.
pub fn counted_for(question: Question, activities: Activities, all: [Asked]) -> List<Asked> {
  claim result == all.filter(asked => match question.test {
    :changed_since(_) => true
    :outweighs(rival) =>
      has_offered(asked, activities, question.activity) and has_offered(asked, activities, rival)
    else => has_offered(asked, activities, question.activity)
  })

  // No prompt counts for or against an activity that it didn't offer.
  claim question.test is :changed_since(_) or every asked in result {
    every id in question.named() { activities.was_offered(id, asked.prompt.at) }
  }

  named = question.named()
  all.filter(asked => {
    question.test is :changed_since(_) or named.all(id => has_offered(asked, activities, id))
  })
}

// The activities in a question that are off the prompt now.
pub fn retired_in(question: Question, activities: Activities) -> List<Activity> {
  activities.all.filter(activity => question.named().has(activity.id) and not activity.is_offered)
}

pub fn was_always_offered(activities: Activities, id: ActivityId, all: [Asked]) -> Bool {
  all.all(asked => has_offered(asked, activities, id))
}
