// Whether the page is going to paper, by its own button or by the browser's.

pub var is_printing = false

pub action print() {
  skip if running

  // The page can't be redrawn in the middle of this call, so it gets a frame beforehand.
  @is_printing = true
  _ = await Window.next_frame()
  Window.print()
}

task follow_the_browser {
  loop {
    await Window.wait_for(["beforeprint"])
    @is_printing = true
  }
}

task notice_the_end {
  loop {
    await Window.wait_for(["afterprint"])
    @is_printing = false
  }
}
