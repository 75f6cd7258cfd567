#!/bin/sh
# A program outside the library mustn't be able to get a grant's figures except by Book.standing,
# which refuses a day before the book's last entry. Each way round that has to be a compile error.
set -eu
project=$(dirname "$0")/..

mkdir grants
cp "$project"/src/grants/*.stet grants/
sed -n 1p "$project/package.stet" > package.stet

check_call() {
  cat > caller.stet <<END
import time { Date }
import ./grants/book { Book }
import ./grants/$1

pub fn ask(book: Book, day: Date) { _ = $2 }
END
  stet check caller.stet > out 2>&1
}

expect_refused() {
  if check_call "$1" "$2"; then
    echo "$2 can be called from outside the library"
    exit 1
  fi
  grep -q internal out || { cat out; exit 1; }
}

check_call standing 'book.standing("reading", day).spendable' || { cat out; exit 1; }
expect_refused standing 'standing.Standing.of(book.grants["reading"], day)'
expect_refused installments 'installments.progress(book.grants["reading"], day)'

# This would panic for a report that the grant doesn't have.
expect_refused grant 'book.grants["reading"].outstanding("audit")'
