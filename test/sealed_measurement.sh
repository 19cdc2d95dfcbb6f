#!/bin/sh
# This test starts a program to read its screenshots, so a plain `stet test` leaves it out.
exec stet test --browser --scripts site/src/sealed_measurement.tests
