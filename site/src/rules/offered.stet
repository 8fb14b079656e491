// Which prompts offered an activity. One that didn't says nothing about it, either way.
import ./activities { Activities, Activity }
import ./asked { Asked }
import ./prompt { ActivityId }
import ./question { Question }

// The card follows the list, so an activity that's retired while a prompt waits can't be chosen.
fn has_offered(asked: Asked, activities: Activities, id: ActivityId) -> Bool {
  activities.was_offered(id, asked.prompt.at) and match asked.prompt.answer {
    some(given) if given.reply is :doing(_) => activities.was_offered(id, given.at)
    else => true
  }
}

pub fn was_always_offered(activities: Activities, id: ActivityId, all: [Asked]) -> Bool {
  all.all(asked => has_offered(asked, activities, id))
}

// What a question is judged by, once changes to the list are allowed for.
pub type Basis {
  pub readonly question: Question,

  // The prompts that count for it, and how many others there are.
  pub readonly prompts: List<Asked>,
  pub readonly left_out: Int,

  // The activities in it that those others didn't offer, and those that are off the prompt now.
  pub readonly not_always_offered: List<ActivityId>,
  pub readonly retired: List<Activity>,
}

// A question about a change counts every prompt, as Months does.
pub fn Basis.of(question: Question, activities: Activities, all: [Asked]) -> Basis {
  claim result.question == question and result.left_out == all.size - result.prompts.size
  claim result.prompts == all.filter(asked => match question.test {
    :changed_since(_) => true
    :outweighs(rival) =>
      has_offered(asked, activities, question.activity) and has_offered(asked, activities, rival)
    else => has_offered(asked, activities, question.activity)
  })

  // No prompt counts for or against an activity that it didn't offer.
  claim question.test is :changed_since(_) or every asked in result.prompts {
    every id in question.named() { activities.was_offered(id, asked.prompt.at) }
  }

  claim result.retired.is_empty() == not any activity in activities.all {
    question.named().has(activity.id) and not activity.is_offered
  }

  named = question.named()
  prompts = all.filter(asked => {
    question.test is :changed_since(_) or named.all(id => has_offered(asked, activities, id))
  })

  left_out = all.size - prompts.size
  Basis {
    question,
    prompts,
    left_out,
    not_always_offered: named.filter(
      id => left_out > 0 and not was_always_offered(activities, id, all)
    ),
    retired: activities.all.filter(activity => named.has(activity.id) and not activity.is_offered),
  }
}
