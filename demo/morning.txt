   0.000  people      enters about
   0.000  panel       enters ready
   0.000  controller  enters idle
   0.000  drive       enters powered
   0.000  drive       enters parked
   0.000  door        enters locked
   1.000  people      times out after 1s in about
   1.000  people      broadcasts press(2)
   1.000  panel       handles press in ready
   1.000  panel       sends call(2) to controller
   1.000  controller  handles call in idle
   1.000  controller  exits idle
   1.000  controller  sends go(2) to drive
   1.000  controller  enters busy
   1.000  controller  enters traveling
   1.000  drive       handles go in parked
   1.000  drive       exits parked
   1.000  drive       enters moving
   1.000  drive       enters rising
   2.000  people      times out after 2s in about
   2.000  people      broadcasts press(3)
   2.000  panel       handles press in ready
   2.000  panel       sends call(3) to controller
   2.000  controller  defers call in busy
   2.500  people      times out after 2.5s in about
   2.500  people      broadcasts press(1)
   2.500  panel       handles press in ready
   2.500  panel       sends call(1) to controller
   2.500  controller  defers call in busy
   3.000  drive       times out after 2s in rising
   3.000  drive       exits rising
   3.000  drive       enters rising
   4.000  people      times out after 4s in about
   4.000  people      broadcasts press(3)
   4.000  panel       ignores press
   5.000  drive       times out after 2s in rising
   5.000  drive       exits rising
   5.000  drive       exits moving
   5.000  drive       broadcasts arrived(2)
   5.000  drive       enters parked
   5.000  panel       handles arrived in ready
   5.000  controller  handles arrived in traveling
   5.000  controller  exits traveling
   5.000  controller  enters boarding
   5.000  controller  sends open to door
   5.000  door        handles open in locked
   5.000  door        exits locked
   5.000  door        enters unlocked
   5.000  door        enters opening
   6.000  door        times out after 1s in opening
   6.000  door        exits opening
   6.000  door        enters open
   9.000  door        times out after 3s in open
   9.000  door        exits open
   9.000  door        enters closing
   9.500  people      times out after 9.5s in about
   9.500  people      broadcasts obstructed
   9.500  door        handles obstructed in closing
   9.500  door        exits closing
   9.500  door        enters opening
  10.500  door        times out after 1s in opening
  10.500  door        exits opening
  10.500  door        enters open
  13.500  door        times out after 3s in open
  13.500  door        exits open
  13.500  door        enters closing
  14.500  door        times out after 1s in closing
  14.500  door        exits closing
  14.500  door        exits unlocked
  14.500  door        sends closed to controller
  14.500  door        enters locked
  14.500  controller  handles closed in boarding
  14.500  controller  exits boarding
  14.500  controller  exits busy
  14.500  controller  enters idle
  14.500  controller  recalls call
  14.500  controller  handles call in idle
  14.500  controller  exits idle
  14.500  controller  sends go(3) to drive
  14.500  controller  enters busy
  14.500  controller  enters traveling
  14.500  drive       handles go in parked
  14.500  drive       exits parked
  14.500  drive       enters moving
  14.500  drive       enters rising
  16.500  drive       times out after 2s in rising
  16.500  drive       exits rising
  16.500  drive       exits moving
  16.500  drive       broadcasts arrived(3)
  16.500  drive       enters parked
  16.500  panel       handles arrived in ready
  16.500  controller  handles arrived in traveling
  16.500  controller  exits traveling
  16.500  controller  enters boarding
  16.500  controller  sends open to door
  16.500  door        handles open in locked
  16.500  door        exits locked
  16.500  door        enters unlocked
  16.500  door        enters opening
  17.500  door        times out after 1s in opening
  17.500  door        exits opening
  17.500  door        enters open
  20.500  door        times out after 3s in open
  20.500  door        exits open
  20.500  door        enters closing
  21.500  door        times out after 1s in closing
  21.500  door        exits closing
  21.500  door        exits unlocked
  21.500  door        sends closed to controller
  21.500  door        enters locked
  21.500  controller  handles closed in boarding
  21.500  controller  exits boarding
  21.500  controller  exits busy
  21.500  controller  enters idle
  21.500  controller  recalls call
  21.500  controller  handles call in idle
  21.500  controller  exits idle
  21.500  controller  sends go(1) to drive
  21.500  controller  enters busy
  21.500  controller  enters traveling
  21.500  drive       handles go in parked
  21.500  drive       exits parked
  21.500  drive       enters moving
  21.500  drive       enters falling
  22.500  people      times out after 22.5s in about
  22.500  people      broadcasts halt
  22.500  drive       handles halt, inherited from powered
  22.500  drive       exits falling
  22.500  drive       exits moving
  22.500  drive       exits powered
  22.500  drive       enters halted
  25.000  people      times out after 25s in about
  25.000  people      broadcasts resume
  25.000  drive       handles resume in halted
  25.000  drive       exits halted
  25.000  drive       resumes powered
  25.000  drive       enters powered
  25.000  drive       enters moving
  25.000  drive       enters falling
  26.000  drive       times out after 2s in falling
  26.000  drive       exits falling
  26.000  drive       enters falling
  28.000  drive       times out after 2s in falling
  28.000  drive       exits falling
  28.000  drive       exits moving
  28.000  drive       broadcasts arrived(1)
  28.000  drive       enters parked
  28.000  panel       handles arrived in ready
  28.000  controller  handles arrived in traveling
  28.000  controller  exits traveling
  28.000  controller  enters boarding
  28.000  controller  sends open to door
  28.000  door        handles open in locked
  28.000  door        exits locked
  28.000  door        enters unlocked
  28.000  door        enters opening
  29.000  door        times out after 1s in opening
  29.000  door        exits opening
  29.000  door        enters open
  32.000  door        times out after 3s in open
  32.000  door        exits open
  32.000  door        enters closing
  33.000  door        times out after 1s in closing
  33.000  door        exits closing
  33.000  door        exits unlocked
  33.000  door        sends closed to controller
  33.000  door        enters locked
  33.000  controller  handles closed in boarding
  33.000  controller  exits boarding
  33.000  controller  exits busy
  33.000  controller  enters idle
