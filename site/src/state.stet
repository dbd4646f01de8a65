// The job that's kept in this browser, and each change that can be made to it.
import storage

import ./run
import ./sample

live saved = storage.slot("job", sample.sample_job())

pub live job = @saved.value
pub live planned = run.plan(@job)
