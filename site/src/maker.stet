// A form for playing your own pair of words.
import ./panels
import ./play
import ./puzzle { fewest_letters }
import ./reading { read_puzzle }
import ./refusals { Refusal }
import ./wheels { most_letters }

pub view Maker() {
  var start = ""
  var target = ""
  var left = ""
  var refusal: Refusal? = none

  fn submit() {
    made = read_puzzle(@start, @target, @left) catch why {
      @refusal = why
      return
    }

    play.begin_shareable(made.in_mode(play.mode))
    panels.close()
  }

  <form on.submit={submit()} on.input={@refusal = none}>
    <p>
      "Pick two anagrams of {fewest_letters} to {most_letters} letters, such as listen and silent. "
      "Once they're on the wheels, you can send the page's address to a friend."
    </p>
    <label>"Turn this word" <input autofocus autocomplete="off" value={edit @start}/></label>
    <label>"Into this one" <input autocomplete="off" value={edit @target}/></label>
    <label>
      "Letters on the left wheel"
      <input inputmode="numeric" autocomplete="off" placeholder="Optional" value={edit @left}/>
    </label>
    if @refusal is some(refusal) { <p role="alert" class="alert danger">{refusal.reason}</p> }
    <footer><button class="primary">"Put them on the wheels"</button></footer>
  </form>
}
