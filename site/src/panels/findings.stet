// Where the final image is, and what limits the light.
import icons { Icon }
import ../rules/summary { Finding }
import ../session

pub view Findings() {
  <section id="findings" class="panel" aria-label="Findings">
    <Answer finding={summary.final_image(session.bench)}>
      <span class="image-icon"><Icon name={icons.focus}/></span>
    </Answer>
    <Answer finding={summary.light(session.bench)}>
      <span class="limit-icon"><Icon name={icons.aperture}/></span>
    </Answer>
  </section>
}

view Answer(finding: Finding, children: view()) {
  <div>
    children()
    <h2 aria-live="polite">{finding.headline}</h2>
    <p>{finding.sentences.join(" ")}</p>
  </div>
}
