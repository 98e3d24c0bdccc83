// The project that's open, and the analyst's place in it.
import ../rules/sample { sample_project }
import ../rules/selection { Selection }
import ../rules/survey { Survey }

pub data Cursor { sentence: Size = 0, selection: Selection = Selection {} }

pub var project = sample_project()
pub var cursor = Cursor { sentence: 6 }

pub live survey = Survey(@project)
