// Puts the game's questions to the player, and passes on a yes.
import widgets/dialog
import ./acts { Act, Question }
import ./input
import ./overlay

// `yes` is the words on the button that agrees, and `act` is what that asks of the game.
data Prompt { title: Text, detail: Text, yes: Text, act: Act }

fn prompt_for(question: Question) -> Prompt {
  match question {
    :throw_back(ring) => Prompt {
      title: "Throw this pan back?",
      detail: "Your latest work on it hasn’t been weighed in.",
      yes: "Throw it back",
      act: :throw_back(ring),
    }
    :weigh_without_ring => Prompt {
      title: "Weigh in without the ring?",
      detail: "This pan’s entry has the ring, and the new one won’t.",
      yes: "Weigh it anyway",
      act: :weigh_anyway,
    }
  }
}

pub view Questions() {
  // This isn't an action, since a proof about the game's frames couldn't follow the call.
  task hear_answer {
    run while overlay.shown is some(:question(question))

    prompt = prompt_for(question)
    is_sure = await dialog.confirm(
      prompt.title,
      detail: prompt.detail,
      accept: prompt.yes,
      decline: "Keep panning",
      is_destructive: true,
    )
    if is_sure { input.ask_for(prompt.act) }
    overlay.close()
  }

  <dialog.ConfirmDialog/>
}
