// The forecast's figures, in the sidebar.
import widgets/tabs
import ./causes { Bottleneck }
import ./forecast
import ./playback
import ./steering
import ./verdict { Verdict }
import ./words

// Streets can be listed by the time that they cause to be lost, or by the time that's lost on them.
table Listing | title: Str {
  bottlenecks | "Bottlenecks"
  queues      | "Queues"
}

var listing = Listing.bottlenecks

// The bottlenecks that the map marks.
pub live marked: List<Bottleneck> = match forecast.advice {
  some(verdict) if @listing == :bottlenecks => verdict.bottlenecks
  else => []
}

pub view Results() {
  // The old figures stay, dimmed, until there are new ones.
  live shown = forecast.verdict else forecast.earlier

  <section
    class="results"
    aria-label="Forecast"
    aria-busy={forecast.verdict is none and not forecast.is_missing}
  >
    if forecast.is_missing {
      <p role="alert">"The forecast couldn't be loaded. Trying again…"</p>
    } else if @shown is some(verdict) {
      <Figures verdict={verdict}/>
      <Streets verdict={verdict}/>
    } else {
      <p class="muted">"Running the whole morning ahead…"</p>
    }
  </section>
}

view Figures(verdict: Verdict) {
  live change = verdict.mean_delay_seconds
    - (forecast.earlier?.mean_delay_seconds else verdict.mean_delay_seconds)

  <dl>
    <div class="headline">
      <dt>"Average delay"</dt>
      <dd>
        {words.duration(verdict.mean_delay_seconds)}
        if @change < 0 {
          <small class="success">" {words.duration(-@change)} less"</small>
        }
        if @change > 0 {
          <small class="danger">" {words.duration(@change)} more"</small>
        }
      </dd>
    </div>
    <div><dt>"Never held up"</dt><dd>"{verdict.never_held_percent}%"</dd></div>
    <div><dt>"Last finisher"</dt><dd>{words.time_of_day(verdict.last_finish)}</dd></div>
    <div><dt>"Average wait to start"</dt><dd>{words.duration(verdict.mean_wait_seconds)}</dd></div>
    <div><dt>"Longest wait"</dt><dd>{words.duration(verdict.longest_wait_seconds)}</dd></div>
  </dl>
}

view Streets(verdict: Verdict) {
  <tabs.Tabs
    id="streets"
    aria-label="List of streets"
    items={Listing.all}
    selected={@listing}
    on.select={@listing = value}
  >
    view label(tab) { {tab.title} }
  </tabs.Tabs>
  <tabs.Panel id="streets">
    match @listing {
      :bottlenecks => <Bottlenecks listed={verdict.bottlenecks}/>
      :queues => <Queues verdict={verdict}/>
    }
  </tabs.Panel>
}

view Bottlenecks(listed: [Bottleneck]) {
  <div class="bottlenecks">
    if listed.is_empty() { <p class="muted">"Nobody is held up."</p> }
    for row in listed {
      <button
        class="plain"
        aria-label="Show {row.street}"
        disabled={forecast.advice is none}
        style.background-size="{row.charged_seconds * 100 / listed[0].charged_seconds}% 100%"
        on.click={show_at_worst(row)}
      >
        {row.street}
        <span>" {words.runner_time(row.charged_seconds)} caused"</span>
        <span class="times">" {words.time_of_day(row.from)} to {words.time_of_day(row.to)}"</span>
      </button>
    }
  </div>
}

fn show_at_worst(bottleneck: Bottleneck) {
  steering.look_at(bottleneck.place())
  playback.pause_at(bottleneck.peak + 1)
}

view Queues(verdict: Verdict) {
  worst = verdict.queues.first() else return

  <div class="queues">
    for queue in verdict.queues {
      <button
        class="plain"
        aria-label="Show {queue.street}"
        style.background-size="{queue.lost_seconds * 100 / worst.lost_seconds}% 100%"
        on.click={steering.look_at(queue.at)}
      >
        {queue.street}
        <span>" {words.runner_time(queue.lost_seconds)} lost"</span>
      </button>
    }
  </div>
}
