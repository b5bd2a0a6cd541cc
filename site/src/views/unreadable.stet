// A notice for each save that couldn't be read, which stays until she discards it.
import browser
import widgets/dialog
import ../unreadable { Unread }

fn ask_to_discard(unread: Unread) {
  is_sure = await dialog.confirm(
    "Discard the {unread.kind.name} that couldn't be read?",
    detail: "This can't be undone. To keep its text, download it first.",
    accept: "Discard",
    is_destructive: true,
  )

  if is_sure { unreadable.discard(unread) }
}

fn download(unread: Unread) {
  Files.download(File([unread.text], "Unreadable {unread.kind.name}.json"))
}

pub view UnreadableNotices() {
  <div class="notices">
    for index, unread in unreadable.all key index {
      <div class="unreadable alert danger row" role="alert">
        <p>
          match unread.kind {
            :shot => "A saved shot couldn't be read, so an example was opened. "
            :shoot => "A saved shoot couldn't be read, so Shoot went back to mark 1. "
          }
          "Its text has been kept."
        </p>
        <button class="small" on.click={download(unread)}>"Download it"</button>
        <button class="small" on.click={await ask_to_discard(unread)}>"Discard it"</button>
      </div>
    }
  </div>
}
