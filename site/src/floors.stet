// The strength below which a list's tremors are faint, as the technician has set it.
import json { Json }

pub type Floor = automatic | off | at(F64)

pub Floor is Json
