// The dialogs in which a director adds a novel and edits one.
import editing { Draft }
import router
import widgets/dialog
import ../../src/novels { Novel }
import ./layout { Field, FormButtons }

pub view NewNovelDialog(on.close) {
  var draft = Draft<Novel>.blank()

  <dialog.Dialog aria-label="Add a novel" on.close={on.close()}>
    <form
      edits={edit @draft}
      key={1}
      on.submit={
        id = await Server.novels.add(form)
        router.push("/novels/{id}")
      }
    >
      <h2>"Add a novel"</h2>
      <NovelFields novel={edit @draft}/>
      <FormButtons accept="Add to catalog" on.cancel={on.close()}/>
    </form>
  </dialog.Dialog>
}

pub view EditNovelDialog(id: Text, novel: Novel, on.close) {
  var draft = Draft.of(novel)

  <dialog.Dialog aria-label="Edit this novel" on.close={on.close()}>
    <form
      edits={edit @draft}
      key={id}
      on.submit={
        await Server.novels.update(id, form)
        on.close()
      }
    >
      <h2>"Edit this novel"</h2>
      <NovelFields novel={edit @draft}/>
      <FormButtons accept="Save" on.cancel={on.close()}/>
    </form>
  </dialog.Dialog>
}

view NovelFields(edit novel: Draft<Novel>) {
  <Field label="Title" value={edit @novel.title} required autofocus/>
  <Field label="Korean title" lang="ko" value={edit @novel.korean_title}/>
  <div class="pair">
    <Field label="Author" value={edit @novel.author} required/>
    <Field label="Genre" value={edit @novel.genre}/>
  </div>
  <div><label>"Pitch" <textarea rows="3" value={edit @novel.pitch}></textarea></label></div>
}
