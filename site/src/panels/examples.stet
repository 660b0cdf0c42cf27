// Changes to try, which are offered while no letter is chosen.
import ../genetics/request { Request }
import ../genetics/span { Position }
import ../state/camera
import ../state/choice

// Each is asked for on the gene's own strand.
table Example | position: Position | request: Request | title: Str                   | hint: Str {
  silent      | 1_842_781          | :swap(:t)        | "A silent change"            | "Two spellings, one amino acid."
  swap        | 1_842_783          | :swap(:a)        | "One amino acid swapped"     | "The rest of the protein stays."
  stop        | 1_842_793          | :swap(:a)        | "An early stop"              | "Nothing after it is read."
  frames      | 1_848_331          | :swap(:t)        | "Out of step"                | "One letter in two different triplets."
  signal      | 1_842_925          | :swap(:a)        | "A gap that stays in"        | "Break the GT that marks the cut."
  split       | 1_904_362          | :swap(:g)        | "One letter, three outcomes" | "A split triplet, read right to left."
  frameshift  | 1_845_043          | :delete(1)       | "A frameshift"               | "Delete one letter, and every triplet after it shifts."
  in_frame    | 1_845_043          | :delete(3)       | "A deletion in frame"        | "Delete three, and lose just one amino acid."
}

fn run(example: Example) {
  choice.ask_at(example.position, example.request)
  Window.focus("track")
  if example == :split {
    // This brings both parts of the triplet onto a laptop's screen.
    camera.shrink_gaps(true)
    camera.show_letter(example.position, letter_pixels: 13.0)
  } else {
    camera.show_letter(example.position)
  }
}

pub view Examples() {
  <div class="welcome">
    <section>
      <h2>"What does one letter do?"</h2>
      <p>
        "The boxes above are exons. They're joined, then read three letters at a time to make a protein. "
        <b>"Click an exon"</b>
        " to reach its letters, then swap one, or delete or insert a few."
      </p>
      <p class="muted">"Drag to move along. Scroll or pinch to zoom."</p>
    </section>
    <div class="examples" role="group" aria-label="Changes to try">
      for example in Example.all {
        <button class="plain" aria-label={example.title} on.click={run(example)}>
          match example.request {
            :swap(base) => <b class="base-{base.name}">{base.letter}</b>
            :delete(count) => <b class="count">"−{count}"</b>
            :insert(letters) => <b class="count">"+{letters.size}"</b>
          }
          <strong>{example.title}</strong>
          <span class="muted">{example.hint}</span>
        </button>
      }
    </div>
  </div>
}
