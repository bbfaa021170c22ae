import browser
import time

// Downloads a file that's named for the book and the day.
pub fn download(text: Str, extension: Str) {
  today = time.date(Clock.now() + 1m * Window.utc_offset_minutes())
  Files.download(File([text], "samoan-word-book-{today}.{extension}"))
}
