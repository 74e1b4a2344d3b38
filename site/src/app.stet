// The Other Person's Suitcase. The rules are in rules/, the words in story/, the drawings in art/
// and the views in screens/.
import widgets/toasts
import ./screens/carousel { Carousel }
import ./screens/packing { Packing }
import ./session

view Page() {
  if session.game is none { <Packing/> } else { <Carousel/> }
  <toasts.ToastList/>
}
