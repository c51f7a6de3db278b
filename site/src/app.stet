import icons { Icon }
import widgets/toasts
import widgets/tooltips
import ./controls { Controls }
import ./gallery { Gallery }
import ./help { Help }
import ./keys
import ./lap_bar { LapBar }
import ./machine { Machine }
import ./maker { Maker }
import ./panels { Panel, PanelFrame }
import ./picture { Picture }
import ./play
import ./rounds
import ./saved
import ./scores { Scores }
import ./sound { BrowserSpeaker, Speaker }
import ./stars
import ./titles { title_of, word }
import ./word_row { WordRow }

with Speaker = BrowserSpeaker {}

// Only a swap can earn stars, whatever handlers and tasks the page has.
claim never uses saved.record except [play.swap]
claim never uses Scores.record except [stars.record_win]

// Nothing else can overwrite or erase what's saved.
claim never uses Storage.set except [saved.record, saved.keep, saved.set_pace, saved.toggle_sound]

// No note can get around the check for Mute.
claim never uses Speaker.play except [sound.tune]
claim never uses sound.pluck except [BrowserSpeaker.play]

view Page() {
  <div class="page" on.keydown={keys.press_in_game(event)}>
    <header>
      <hgroup>
        if play.position is some(position) {
          <p>"Round {position + 1} of {rounds.built_in.size}"</p>
        } else {
          <p>"A homemade round"</p>
        }
        <h1>
          <b>{word(play.game.puzzle.start)}</b>
          <i>" into "</i>
          <b>{word(play.game.puzzle.target)}</b>
        </h1>
      </hgroup>
      <nav>
        <Opener panel={:rounds}><Icon name={icons.layout_grid}/></Opener>
        <Opener panel={:maker}><Icon name={icons.pencil}/></Opener>
        <Opener panel={:help}><Icon name={icons.circle_question_mark}/></Opener>
        <SoundSwitch/>
      </nav>
    </header>
    <main>
      <section class="object" aria-label="The word so far">
        <LapBar/>
        <Picture key={title_of(play.game.puzzle)}/>
        <WordRow/>
        <Tally/>
      </section>
      <section class="works" aria-label="The wheels">
        <Machine/>
        <Controls/>
      </section>
    </main>
    if panels.current is some(panel) {
      <PanelFrame panel={panel} on.keydown={keys.press_in_dialog(value)}>
        match panel {
          :rounds => <Gallery/>
          :maker => <Maker/>
          :help => <Help/>
        }
      </PanelFrame>
    }
    <toasts.ToastList/>
    <tooltips.Tooltips/>
  </div>
}

view Opener(panel: Panel, children: view()) {
  <button class="ghost" aria-label={panel.title} on.click={panels.open(panel)}>
    children()
    <span class="opener-label">{panel.title}</span>
  </button>
}

view SoundSwitch() {
  live is_on = saved.preferences.has_sound

  <button
    class="ghost icon"
    aria-label={if @is_on { "Mute" } else { "Unmute" }}
    on.click={saved.toggle_sound()}
  >
    <Icon name={if @is_on { icons.volume_2 } else { icons.volume_x }}/>
  </button>
}

view Tally() {
  <dl class="tally">
    <div><dt>"Swaps"</dt><dd>"{play.game.swaps.size}"</dd></div>
    <div><dt>"Par"</dt><dd>"{play.game.puzzle.par()}"</dd></div>
    <div><dt>"In place"</dt><dd>"{play.game.right_count()}/{play.game.letters.size}"</dd></div>
  </dl>
}
