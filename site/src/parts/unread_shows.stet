// Offers the saved shows that couldn't be read. Someone may be able to mend one, and open it as a
// backup.
import browser
import unicode
import widgets/dialog
import ../unread_saves

pub view UnreadShows() {
  if unread_saves.all.is_empty() { return }

  <div class="panel stack unread-shows">
    <h2>"Saved shows that couldn't be read"</h2>
    <p class="muted">
      "Each is kept exactly as it was found, until you discard it. If it can be mended, open it as a backup."
    </p>
    for text in unread_saves.all key text {
      <div class="row">
        <p>
          <code>{unicode.truncate(text, 36)}</code>
          <small class="muted">{text.size.with_noun("byte", "bytes")}</small>
        </p>
        <DownloadButton text={text}>"Download"</DownloadButton>
        <button class="small" on.click={await ask_to_discard(text)}>"Discard…"</button>
      </div>
    }
    <dialog.ConfirmDialog/>
  </div>
}

pub view DownloadButton(text: Str, children: view()) {
  <button class="small" on.click={Files.download(File([text], "Unreadable show.json"))}>
    children()
  </button>
}

fn ask_to_discard(take text: Text) {
  is_sure = await dialog.confirm(
    "Discard this saved show?",
    detail: "Undo can't bring it back.",
    accept: "Discard",
    is_destructive: true,
  )
  if is_sure { unread_saves.discard(text) }
}
