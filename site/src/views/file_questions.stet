// Asks which to keep, wherever a file's book has the title of one of hers.
import extra/data_table
import widgets/dialog
import ../backup
import ../bench
import ../rules/intake { Answer, Choice, Question }
import ../words/file_books { differences }

pub view FileQuestions(questions: List<Question>) {
  <dialog.AlertDialog class="roomy" aria-label="Books that differ" on.close={backup.cancel()}>
    <h2 tabindex="-1" autofocus>"This file differs from {questions.size} of your books"</h2>
    <p class="muted">"Choose for each. Nothing is changed or added until you confirm."</p>
    for question in questions key question.mine.id {
      <Comparison
        question={question}
        chosen={question.answer(backup.answers)?.choice}
        on.choose={backup.give(Answer { question, choice: value })}
      />
    }
    <div class="row">
      <button class="end" on.click={backup.cancel()}>"Cancel"</button>
      <button
        class="primary"
        disabled={questions.any(it => it.answer(backup.answers) is none)}
        on.click={backup.confirm()}
      >
        "Confirm"
      </button>
    </div>
  </dialog.AlertDialog>
}

view Comparison(question: Question, chosen: Choice?, on.choose: Choice) {
  live rows = differences(question.mine, question.theirs)
  live columns = [
    data_table.column("label", "What differs", sortable: false, width: 150),
    data_table.column("mine", "Mine", sortable: false, width: 360, cell_class: "wrap"),
    data_table.column("theirs", "The file’s", sortable: false, width: 360, cell_class: "wrap"),
  ]
  live table = data_table.table(@rows, it => it.label, @columns)
  live position = bench.exhibits.find_where(it => it.id == question.mine.id)

  <fieldset class="question">
    <legend>
      {question.mine.name()}
      if @position is some(position) {
        <small class="muted">" (book {position + 1} of yours)"</small>
      }
    </legend>
    <data_table.Table table={@table} label="What differs in {question.mine.name()}"/>
    <div class="row choices">
      for choice in Choice.all {
        <label>
          <input
            type="radio"
            name="choice-{question.mine.id}"
            checked={chosen == choice}
            on.change={on.choose(choice)}
          />
          {choice.label}
        </label>
      }
    </div>
  </fieldset>
}
