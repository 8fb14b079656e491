// The bar that leads to each screen, and whichever screen is open.
import icons { Icon }
import ../answering
import ../calling
import ../own
import ../parts/alert_settings { SilenceNotice }
import ../parts/example_banner { ExampleBanner }
import ../parts/prompt_card { PromptCard }
import ../parts/wording { prompt_text }
import ../rules/diary { Diary }
import ../state
import ./months { Months }
import ./questions { Questions }
import ./record { Record }
import ./settings { Settings }
import ./team { TeamScreen }
import ./today { Today }
import ./week { Week }

pub table Screen | label: Str {
  today          | "Today"
  week           | "Week"
  months         | "Months"
  questions      | "Questions"
  team           | "Team"
  record         | "Record"
  settings       | "Settings"
}

pub view Frame(diary: Diary, screen: Screen) {
  <title>
    {
      if calling.title_moment is some(at) {
        "● {prompt_text(at, own.now)}"
      } else {
        "{screen.label} · Random Moment"
      }
    }
  </title>
  <div class="shell">
    <header>
      <a class="brand" href="?screen=today"><img src="icon.svg" alt=""/>"Random Moment"</a>
      <nav>
        for choice in Screen.all {
          <a
            href="?screen={choice.name}"
            aria-current={if choice == screen { "page" }}
            on.click={Window.scroll("html", 0, 0)}
          >
            <ScreenIcon screen={choice}/>
            {choice.label}
          </a>
        }
      </nav>
    </header>
    <main class="page" key={state.is_example}>
      if state.is_example { <ExampleBanner/> }
      <SilenceNotice/>
      if screen is not :today and answering.current is some(asked) {
        <PromptCard asked={asked} activities={diary.activities} is_compact={true}/>
      }
      match screen {
        :today => <Today diary={diary}/>
        :week => <Week diary={diary}/>
        :months => <Months activities={diary.activities} schedule={diary.schedule}/>
        :questions => <Questions diary={diary}/>
        :team => <TeamScreen diary={diary}/>
        :record => <Record diary={diary}/>
        :settings => <Settings diary={diary}/>
      }
    </main>
  </div>
}

view ScreenIcon(screen: Screen) {
  match screen {
    :today => <Icon name={icons.dices}/>
    :week => <Icon name={icons.chart_bar_decreasing}/>
    :months => <Icon name={icons.calendar_range}/>
    :questions => <Icon name={icons.hourglass}/>
    :team => <Icon name={icons.users}/>
    :record => <Icon name={icons.scroll_text}/>
    :settings => <Icon name={icons.sliders_horizontal}/>
  }
}
