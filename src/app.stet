// A game in progress. This module knows nothing about the screen.

pub type App { pub readonly hour: Size = 0 }

pub fn App.new() -> App { App {} }

pub fn App.pass_hour(edit self) { @hour += 1 }
