"""Makes changes at exact points in a survey. Choose the first of these that will do:

- `shop.survey`, if nothing changes while the survey runs.
- `play`, to make a change between two sweeps or before one open, or to send a signal in a pause.
- `play_each_open`, if there's one file, and it changes just before every sweep opens it.
- `watcher.watch`, to look at every system call, to act between two queries or to make a call fail.

A sweep reads the kernel's list of locks, then checks each file's name, and then opens the file. So a
change between sweeps shows in all three. One before an open shows only in that file's queries.
"""
import os
import signal
import threading

import shop
import watcher


def interrupt(process):
    os.kill(process, signal.SIGINT)


def play(after_sweep=(), before_open=(), signal_after=None, send=interrupt, sweeps=4, **options):
    """Returns the report, and fails if the time for some change never came.

    `after_sweep` maps a sweep's number to the change that's made between it and the next.
    `before_open` does the same for the opens of data files, which count from 1 through the survey.
    Early in the pause after sweep `signal_after`, `send` is called with the survey's process number.

    Sweeps are counted by their opens, so until the last change, each must try to open every file.
    """
    files, opens = shop.count_files(), 0
    at_list = {files * sweep: change for sweep, change in dict(after_sweep).items()}
    at_open = dict(before_open)
    at_pause = {files * signal_after: send} if signal_after else {}

    def on_call(call):
        nonlocal opens
        if call.opens():
            opens += 1
            if opens in at_open:
                at_open.pop(opens)()
            if opens in at_pause:
                threading.Timer(0.1, at_pause.pop(opens), [os.getsid(call.thread)]).start()
        elif call.starts_reading_list() and opens in at_list:
            at_list.pop(opens)()

    # In a session of its own, the survey's process number can be found from its helper's.
    if signal_after:
        options["wrapper"] = ["setsid", *options.get("wrapper", ())]
    report = watcher.watch(on_call, sweeps=sweeps, **options)
    assert not (at_list or at_open or at_pause), report
    return report


def play_each_open(*changes, exit_code=0):
    """Makes a sweep for each change, and fails unless there's exactly one open for each."""
    waiting = list(changes)

    def on_call(call):
        if call.opens():
            waiting.pop(0)()

    report = watcher.watch(on_call, sweeps=len(changes), exit_code=exit_code)
    assert not waiting
    return report
