// A negotiation's history, and the form that adds a note to it.
import widgets/relative_time { RelativeTime }
import ../../src/history { Excerpt }

pub view Timeline(id: Text, newest: Excerpt) {
  // What was on show when earlier lines last came, along with those. Only `newest` follows changes.
  var loaded = Excerpt { entries: [], has_earlier: false }
  live shown = continued(newest, @loaded)

  action show_earlier() {
    skip if running

    so_far = copy @shown.entries
    earlier = await Server.history.of(id, so_far.last()?.id)
    @loaded = Excerpt { ..earlier, entries: so_far + earlier.entries }
  }

  <section class="card stack">
    <h2>"History"</h2>
    <form
      class="note-form"
      on.submit={
        await Server.history.add_note(id, form)
        form.reset()
      }
    >
      <div>
        <textarea
          name="note"
          rows="1"
          aria-label="Note"
          placeholder="What was said, or what's next"
        ></textarea>
      </div>
      <button>"Add note"</button>
    </form>
    <ol class="timeline">
      for entry in @shown.entries {
        <li>
          <p><strong>{entry.author}</strong>" {entry.event}"</p>
          if not entry.note.is_blank() { <blockquote>{entry.note}</blockquote> }
          <small class="muted"><RelativeTime at={entry.at} is_past={true}/></small>
        </li>
      }
    </ol>
    if @shown.has_earlier {
      <button type="button" aria-busy={show_earlier.running} on.click={show_earlier()}>
        "Show earlier"
      </button>
    }
  </section>
}

// If so many lines have been added that the two no longer overlap, there may be others between
// them. The loaded ones are then left off, to be reached again by "Show earlier".
fn continued(newest: Excerpt, loaded: Excerpt) -> Excerpt {
  seam = loaded.entries.find_where(it => it.id == newest.entries.last()?.id) else return newest
  Excerpt { ..loaded, entries: newest.entries + loaded.entries[seam + 1..] }
}
