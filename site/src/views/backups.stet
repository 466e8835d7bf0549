// Where the diary is kept: backups, and starting again.
import browser
import icons { Icon }
import json
import uploads { FileButton }
import widgets/dialog
import widgets/toasts
import ../deciding
import ../example { empty_desk, example_desk }
import ../rules/desk { Desk }
import ../state
import ../words/dates { date_of }
import ./form_parts { Problem }

fn ask_to_replace(question: Str, replacement: Desk) -> Bool {
  detail =
    "This replaces all that's here now. Undo brings it back until you leave or reload the page."
  if not await dialog.confirm(question, detail: detail, accept: "Replace", is_destructive: true) {
    return false
  }

  state.change(desk => desk = copy replacement)
  deciding.open(none)
  true
}

fn download() {
  Files.download(File([json.encode(state.desk)], "marae-bookings-{date_of(state.today)}.json"))
}

pub view Backups(on.close, on.start_own) {
  var problem: Text? = none

  action open_backup(file: File) {
    skip if running

    @problem = none
    text = await Files.read_text(file) else ""
    backup = json.try_decode<Desk>(text) else {
      @problem = "That isn't a backup from this page, or it's damaged. Nothing was changed."
      return
    }

    if await ask_to_replace("Open the backup of {backup.diary.grounds.marae.name}?", backup) {
      toasts.show("The backup is open.", kind: :success)
      await on.close()
    }
  }

  <dialog.Dialog aria-label="Backups" class="form" on.close={on.close()}>
    <div class="stack">
      <h2>"Backups"</h2>
      <p>
        "All that you enter stays in this browser, and is sent nowhere. Download a backup to keep it safe, or to hand the diary to someone else."
      </p>
      <div class="actions">
        <button class="primary" on.click={download()}>
          <Icon name={icons.download}/>"Download a backup"
        </button>
        <FileButton
          accept=".json"
          multiple={false}
          on.files={for file in value { open_backup(file) }}
        >
          <Icon name={icons.folder_open}/>"Open a backup"
        </FileButton>
      </div>
      <Problem text={@problem}/>
      <div class="row">
        <StartButtons on.start_own={on.start_own()} on.start_example={on.close()}/>
        <button class="end" on.click={on.close()}>"Close"</button>
      </div>
    </div>
  </dialog.Dialog>
}

view StartButtons(on.start_own, on.start_example) {
  <button
    class="link"
    on.click={
      if await ask_to_replace("Start with your own marae?", empty_desk()) { await on.start_own() }
    }
  >
    "Start with your own marae"
  </button>
  <button
    class="link"
    on.click={
      if await ask_to_replace("Start the example afresh?", example_desk(state.today)) {
        await on.start_example()
      }
    }
  >
    "Start the example afresh"
  </button>
}

pub view Notices(on.start_own) {
  if state.is_unreadable {
    <p class="notice" role="alert">
      "What this browser had saved couldn't be read, so you're seeing the example. Open a backup if you have one."
    </p>
  } else if state.desk.is_example {
    <div class="notice">
      <span>
        "This marae is made up. A tangihanga (funeral) comes first, so choose where each booking can go."
      </span>
      <StartButtons on.start_own={on.start_own()}/>
      <button
        class="ghost icon small end"
        aria-label="Hide this notice"
        on.click={state.change(desk => desk.is_example = false)}
      >
        <Icon name={icons.x}/>
      </button>
    </div>
  }
}
