#!/bin/sh
# A join code that's set but empty mustn't leave sign-up open. A scene can't show this, because
# there `JOIN_CODE=` unsets the variable.
JOIN_CODE= timeout 20 "$PROGRAM" 2>log
status=$?
cat log
test $status = 2 && grep -q "JOIN_CODE: has to have at least 16 characters" log && test ! -e data
