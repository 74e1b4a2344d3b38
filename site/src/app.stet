// The Other Person's Suitcase. The rules are in rules/, the words in story/, the drawings in art/
// and the views in screens/.
import widgets/toasts
import ./screens/packing { Packing }

view Page() {
  <Packing/>
  <toasts.ToastList/>
}
