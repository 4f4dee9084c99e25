// What a visitor sees: the idea, a worked example, and the way in.
import ../../share/dealing
import ./listing_parts { Picture }
import ./sign_in { SignInForm }

const example_pile: Size = 12
const example_names: List<Text> = ["Rosa", "Theo", "June", "Sam"]
const example_wants: List<Size> = [40, 1, 6, 3]

pub view Welcome() {
  <main class="welcome">
    <hgroup>
      <Picture crop={:zucchini}/>
      <h1>"Too Many Zucchini"</h1>
      <p>
        "Share what your garden has too much of. Small requests are filled, and the rest is split evenly."
      </p>
    </hgroup>
    <div class="way-in"><SignInForm/></div>
    <figure class="crop-zucchini">
      <figcaption>"A pile of {example_pile}, dealt one at a time"</figcaption>
      for place, pieces in dealing.deal(example_pile, example_wants) key place {
        <div class="row">
          <p>"{example_names[place]} asks for {example_wants[place]}, gets "<b>{pieces}</b></p>
          <div class="row">
            for i in 0..pieces key i { <Picture crop={:zucchini}/> }
          </div>
        </div>
      }
    </figure>
  </main>
}
