import widgets/dialog
import widgets/shortcuts
import ./commands
import ./rail { Tag }
import ./windings { Winding, ccw, cw }

pub view Help(on.close) {
  <dialog.Dialog aria-label="How to play" on.close={on.close()}>
    <h2 tabindex="-1" autofocus>"How to play"</h2>
    <p>
      "Nobody eats until the line runs straight from the door to your cart. Push the cart with "
      "the arrow keys or W, A, S and D, or press and hold where you want it to go. It's heavy, so "
      "push the other way to brake."
    </p>
    <p>
      "A stripe runs from each table to the wall. Each time that you cross one, a winding joins "
      "the end of the list above the room. It cancels its neighbor only if that goes round the "
      "same table the opposite way."
    </p>
    <dl class="examples">
      <Example list={[cw(:jade), ccw(:jade)]} verdict="These cancel."/>
      <Example list={[cw(:jade), ccw(:chili)]} verdict="These don't: the tables differ."/>
      <Example
        list={[cw(:jade), cw(:chili), ccw(:jade)]}
        verdict="Nor do these: Chili is in between."
      />
    </dl>
    <p>
      "The tea cart follows the dotted track, and stops for nobody. Your customers can slip "
      "through its line, but your cart can't. If you get lost, follow the yellow glow."
    </p>
    <p>
      "In a banquet you may fold a table away. Drive close until it's ringed, and press F or the "
      "Fold button. All of its windings leave the list, and opposites that are now neighbors "
      "cancel. Folds are few, so read the list before you choose. Once no windings are left and "
      "the door can see your cart, press N or Serve now to skip the shuffle."
    </p>
    <shortcuts.Sheet commands={commands.all}/>
    <footer><button class="primary" on.click={on.close()}>"Back to lunch"</button></footer>
  </dialog.Dialog>
}

view Example(list: [Winding], verdict: Str) {
  <div>
    <dt>
      for i, winding in list key i { <Tag winding={winding}/> }
    </dt>
    <dd>{verdict}</dd>
  </div>
}
