// The editor's state, and what the user can do to it. There are no ports here.
import ./page { Page }

pub type App { pub page: Page }

pub fn App.new(text: Str) -> App { App { page: Page(text) } }
