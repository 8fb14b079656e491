// Taking a copy of the saved diary, putting one back, and erasing it.
import browser
import json
import router
import widgets/dialog
import widgets/toasts
import ./own
import ./rules/diary { Diary }
import ./state

pub fn download() {
  saved = own.diary else return
  Files.download(File([json.encode(saved)], "work-diary-{state.today}.json"))
}

pub action restore(file: File) {
  skip if running

  text = await Files.read_text(file)
  restored = json.try_decode<Diary>(text else "") else {
    toasts.show("That file isn't a backup of a diary, so nothing was changed.", kind: :error)
    return
  }

  if own.adopt(restored) { return }

  detail = "The backup has {restored.days.size.with_noun("day", "days")}. Any working day since then will count as missed."
  if await dialog.confirm(
    "Replace your diary with this backup?",
    detail: detail,
    accept: "Replace",
    is_destructive: true,
  ) {
    own.overwrite(restored)
    if own.is_saved() { toasts.show("The backup has been restored.", kind: :success) }
  }
}

pub action erase() {
  skip if running

  detail = "Every answer and note will go, and only a backup can bring them back."
  if await dialog.confirm(
    "Erase your diary?",
    detail: detail,
    accept: "Erase",
    is_destructive: true,
  ) {
    own.overwrite(none)
    router.replace("?screen=today")
  }
}
