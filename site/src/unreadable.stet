// Plans that the browser has kept but the page can't read. The Plan menu offers to download them.
import browser
import widgets/menus
import ./store { is_plan, plan_key }

pub view UnreadablePlans() {
  // This is read afresh each time that the menu opens.
  var texts = stored_texts()

  for i, text in @texts key i {
    <menus.MenuItem on.click={download_text(text)}>
      "Download the unreadable plan"
      if @texts.size > 1 { " ({i + 1} of {@texts.size})" }
    </menus.MenuItem>
  }
}

// The texts that couldn't be read, oldest first. One stays in the plan's place until the next save,
// which moves it to "plan.unread", or to "plan.unread.2" and so on if that's taken.
fn stored_texts() -> List<Text> {
  var texts = Storage.keys(:local)
    .filter(key => key.starts_with("{plan_key}.unread"))
    .sorted_by(key => key.size)
    .filter_map(key => Storage.get(:local, key))
  if Storage.get(:local, plan_key) is some(text) and not is_plan(text) and not texts.has(text) {
    texts.push(text)
  }

  texts
}

fn download_text(text: Str) { Files.download(File([text], "unreadable-plan.txt")) }
