// The gallery of animals that the children know, with how much the cloud is like each.
import widgets/dialog
import ./rules/naming { Spot }
import ./shapes { Snapshot }

pub view GalleryDialog(outline: List<Spot>, on.close) {
  <dialog.Dialog class="gallery" aria-label="Gallery" on.close={on.close()}>
    <header>
      <hgroup>
        <h2>"The animals that the children know"</h2>
        <p>"They always name the one that your cloud is most like, wherever it is in the sky."</p>
      </hgroup>
      <button autofocus on.click={on.close()}>"Close"</button>
    </header>
    <ol>
      for animal in naming.ranking(outline) {
        <li>
          <Snapshot subject={:animal(animal)}/>
          <p><b>"{animal.name} "</b>"{naming.likeness(outline, animal)}%"</p>
        </li>
      }
    </ol>
  </dialog.Dialog>
}
