import router

// Draws nothing. While `when` holds, the browser asks before the page is closed or reloaded.
pub view AskBeforeLeaving(when: Bool) {
  task ask {
    run while when

    await router.ask_before_leaving("Leave without saving?")
  }
}
