// A sample of each table that can be imported. The forms are those of the class list's students.
table Sample | title: Str         | text: Str {
  class_list | "A class list"     | "Team,Student,ID,Team mark\nWrens,Mia,041,64\nWrens,Noor,042,\nWrens,Theo,043,"
  forms      | "A table of forms" | "Rater,Teammate 1,Rating 1,Teammate 2,Rating 2\nMia,Noor,5,Theo,3\n042,Mia,4,Theo,3\nTheo,041,4,042,4"
}

pub view Samples(on.choose: Text) {
  <div class="samples">
    for sample in Sample.all {
      <figure>
        <figcaption>
          {sample.title}
          <button
            class="link"
            aria-label="Try it: {sample.title}"
            on.click={on.choose(sample.text)}
          >
            "Try it"
          </button>
        </figcaption>
        <pre>{sample.text}</pre>
      </figure>
    }
  </div>
}
