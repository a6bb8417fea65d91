// A short guide to what's on the screen.
import widgets/dialog
import widgets/shortcuts
import ./keys

pub view Guide(on.close) {
  <dialog.Dialog class="guide" aria-label="Field guide" on.close={on.close()}>
    <h2>"Field guide"</h2>
    <div class="entries" role="group" aria-label="Entries" tabindex="0">
      <p>
        "A flower pays in nectar for carrying its pollen. A bumblebee whose tongue is too short can "
        "bite through its side, take the pay and skip the work."
      </p>
      <dl class="key">
        <dt class="deep">"Flowers"</dt>
        <dd>
          "Shallow ones are white or yellow, middling ones pink, and deep ones violet or blue. The "
          "gold in a tube is nectar, and the pods on a stem are its seed."
        </dd>
        <dt class="short">"Bees"</dt>
        <dd>
          "Red tails have short tongues, and white tails long ones. Each goes in, searches for a hole "
          "or cuts one, by her tongue and the times that she remembers. She gets quicker with practice."
        </dd>
        <dt class="left">"Holes"</dt>
        <dd>
          "A hole is ringed in " <b class="left">"turquoise"</b> " on the left and "
          <b class="right">"pink"</b> " on the right. Bees pick up a side from the holes that they "
          "meet, and then trail its color."
        </dd>
        <dt class="sipped">"Years"</dt>
        <dd>
          "Only a visit by the front sets seed, and next summer grows from that seed. The more a "
          "colony drinks, the more bees it rears, but mites thrive in a crowded nest and make its "
          "young dearer. So neither colony takes over, and the deep flowers keep their pollinators. "
          "Skills and sides are forgotten each winter."
        </dd>
        <dt class="middling">"Sowing"</dt>
        <dd>
          "A plant that you sow over still leaves the seed that it has set. So if you sow the whole "
          "meadow with trumpets in midsummer, about twenty shallow plants can come up next year."
        </dd>
        <dt class="seedling">"Inspect"</dt>
        <dd>
          "A plant's card says where it came from, who holed its blossom, and what its summer's visits "
          "have taken and set. A dry visit counts, but a vain search doesn't. Once the seeds have flown, "
          "green rings mark its own seedlings. A plant that you sow starts from nothing."
        </dd>
        <dt class="collar">"Collars"</dt>
        <dd>
          "Press Collar on a plant's card, or C, to put a red band round the base of its blossoms, and "
          "again to take it off. A collared plant can't be cut, snipped or robbed, even through a hole "
          "that it has, but bees still go in by its front. The collar goes when you sow there, or with "
          "the plant in spring. A collared seed comes up collared, but seedlings don't inherit it. "
          "From when the seeds fly until the thaw, you can only collar a seed that you've sown."
        </dd>
        <dt class="stolen">"Accounts"</dt>
        <dd>
          "The Almanac has an account of each summer, shape by shape. A blossom is counted when it dies, "
          "and if it has a hole by then, all its seeds count as a holed blossom's. Each seed is eaten by "
          "the weevil, is crowded out where it lands, or becomes a seedling."
        </dd>
        <dt class="shallow">"Try"</dt>
        <dd>
          "Pause in early summer, and snip a dozen trumpets on one side. Sow nothing but trumpets. "
          "Collar every other trumpet, and compare their seed with their neighbors'. "
          "Or let fifteen years race by, and see what new shapes turn up."
        </dd>
      </dl>
      <details class="wide-only">
        <summary>"Keys"</summary>
        <shortcuts.Sheet commands={keys.commands}/>
      </details>
    </div>
    <footer><button class="primary" autofocus on.click={on.close()}>"Close"</button></footer>
  </dialog.Dialog>
}
