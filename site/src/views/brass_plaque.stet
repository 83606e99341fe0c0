import ../session
import ../story/inscriptions { dedication, inscription }

pub view BrassPlaque() {
  <section class="plaque" aria-label="The museum plaque">
    <p class="eyebrow">
      if session.attempt.is_unveiled { "Museum of Progress" } else { "The plaque, as things stand" }
    </p>
    <h2>{session.invention.title}</h2>
    <p class="dedication">{dedication(session.visitor.era, session.inventor)}</p>
    <dl>
      for line in session.plaque.lines {
        <div class.admitted={line.credit == :paradox} class.blank={line.credit == :unbuilt}>
          <dt>{line.part.title}</dt>
          <dd>{inscription(session.shop, line, session.inventor)}</dd>
        </div>
      }
    </dl>
  </section>
}
