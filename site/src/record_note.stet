import ./desk

// Says why some controls are unavailable, for as long as they are.
pub view RecordNote() {
  if not desk.has_record { return }

  <div class="record-note">
    <p id="record-note" role="status">
      "There’s a record of this session, so nobody changes platform except by your own hand. "
      "Rematch, the number of platforms, whom to favor and editing the list are unavailable until "
      "you clear it."
    </p>
    <button on.click={desk.clear_record()}>"Clear the record"</button>
  </div>
}
