import ./helpers { hour }

test fault_text {
  :first_read_late(hour(1))  => "wasn't read until 1970-01-01 01:00"
  :last_read_early(hour(1))  => "wasn't read after 1970-01-01 01:00"
  :ran_backward(hour(1))     => "ran backward at 1970-01-01 01:00"
  :rose_too_fast(hour(1))    => "rose too fast at 1970-01-01 01:00"
  :no_final_reading(hour(1)) => "was replaced at 1970-01-01 01:00 without a final reading"
}
