#!/bin/sh
# These tests start a program to read their screenshots, so a plain `stet test` leaves them out.
exec stet test --browser --scripts site/src/knob.tests
