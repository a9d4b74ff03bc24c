// A negotiation's history, and the form that adds a note to it.
import widgets/relative_time { RelativeTime }
import ../../src/history { ShownEntry }

pub view Timeline(id: Text, entries: List<ShownEntry>) {
  <section class="card stack">
    <h2>"History"</h2>
    <form
      class="note-form"
      on.submit={
        await Server.history.add_note(id, form)
        form.reset()
      }
    >
      <div>
        <textarea
          name="note"
          rows="1"
          aria-label="Note"
          placeholder="What was said, or what's next"
        ></textarea>
      </div>
      <button>"Add note"</button>
    </form>
    <ol class="timeline">
      for entry in entries {
        <li>
          <p><strong>{entry.author}</strong>" {entry.event}"</p>
          if not entry.note.is_blank() { <blockquote>{entry.note}</blockquote> }
          <small class="muted"><RelativeTime at={entry.at} is_past={true}/></small>
        </li>
      }
    </ol>
  </section>
}
