pub view SeveralFilesAdvice() {
  <p>
    "If your theme has several files, join them into one stylesheet first, since two palettes can give one name different values."
  </p>
}
