// The forecast's figures, in the sidebar.
import ./forecast
import ./map
import ./verdict { Verdict }
import ./words

pub view Results() {
  // The old figures stay, dimmed, until there are new ones.
  live shown = forecast.verdict else forecast.earlier

  <section
    class="results"
    aria-label="Forecast"
    aria-busy={forecast.verdict is none and not forecast.is_missing}
  >
    if forecast.is_missing {
      <p role="alert">"The forecast couldn't be loaded. Trying again…"</p>
    } else if @shown is some(verdict) {
      <Figures verdict={verdict}/>
      <Troubles verdict={verdict}/>
    } else {
      <p class="muted">"Running the whole morning ahead…"</p>
    }
  </section>
}

view Figures(verdict: Verdict) {
  live change = verdict.mean_delay_seconds
    - (forecast.earlier?.mean_delay_seconds else verdict.mean_delay_seconds)

  <dl>
    <div class="headline">
      <dt>"Average delay"</dt>
      <dd>
        {words.duration(verdict.mean_delay_seconds)}
        if @change < 0 {
          <small class="success">" {words.duration(-@change)} less"</small>
        }
        if @change > 0 {
          <small class="danger">" {words.duration(@change)} more"</small>
        }
      </dd>
    </div>
    <div><dt>"Never held up"</dt><dd>"{verdict.never_held_percent}%"</dd></div>
    <div><dt>"Last finisher"</dt><dd>{words.time_of_day(verdict.last_finish)}</dd></div>
    <div><dt>"Average wait to start"</dt><dd>{words.duration(verdict.mean_wait_seconds)}</dd></div>
    <div><dt>"Longest wait"</dt><dd>{words.duration(verdict.longest_wait_seconds)}</dd></div>
  </dl>
}

view Troubles(verdict: Verdict) {
  worst = verdict.troubles.first() else return

  <div class="troubles">
    for trouble in verdict.troubles {
      <button
        class="plain"
        aria-label="Show {trouble.street}"
        style.background-size="{trouble.lost_seconds * 100 / worst.lost_seconds}% 100%"
        on.click={map.look_at(trouble.at)}
      >
        {trouble.street}
        <span>" {words.runner_time(trouble.lost_seconds)} lost"</span>
      </button>
    }
  </div>
}
