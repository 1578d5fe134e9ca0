// The buttons beside an operator's log that upload a file to it, and download it.
import browser
import icons { Icon }
import uploads
import ../../share/file_formats
import ../../src/log_uploads

pub view FileButtons(contest_id: Int, on.choose: File) {
  // This asks the server, since the screen may be behind what another device has logged.
  fn download() {
    log = await Server.log_uploads.own_log(contest_id)
    Files.download(File([file_formats.download(log)], "{log.call}.log"))
  }

  <div class="row">
    <uploads.FileButton
      class="small"
      multiple={false}
      on.files={for file in value { on.choose(file) }}
    >
      <Icon name={icons.upload}/>"Upload a log"
    </uploads.FileButton>
    <button class="ghost small" on.click={await download()}>
      <Icon name={icons.download}/>"Download my log"
    </button>
  </div>
}
