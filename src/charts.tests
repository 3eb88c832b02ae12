// For the tests that look inside the package at a job's chart and board.

import ../tests/maps { Job }
import ./board { Board }
import ./chart { Chart }
import ./spots { Spot }

pub fn chart_of(job: Job) -> Chart { Chart(job.lines, job.levels, job.avoid, job.options) }

// The spot of each label on a board, in the order of the layout's labels.
pub fn spots_in(board: Board) -> List<Spot> { board.labels().map(id => board.spot(id)) }
