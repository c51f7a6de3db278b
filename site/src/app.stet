import ./machine { Machine }
import ./play

view Page() {
  <main>
    <Machine/>
    <button on.click={play.swap()}>"Swap"</button>
  </main>
}
